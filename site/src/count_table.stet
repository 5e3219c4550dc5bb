// The pattern's rows, with the stitches that each leaves in every size.
import extra/data_table { Column, Query }
import ../../share/design { Design }
import ../../share/notation
import ../../share/tally { Tally }
import ../../src/sheets { Sheet }
import ./builder_dialog { Building }
import ./entries { CountAfter, Entry, Margin, Written, max_entries }
import ./repeat_forms { RepeatButtons }
import ./row_forms { RowButtons }

pub view CountTable(sheet: Sheet, tallies: List<Tally>, on.build: Building) {
  live listed = entries_of(sheet.design)
  live columns = columns_for(sheet.design, has_actions: sheet.may_change)
  live table =
    data_table.table(@listed, entry => entry.id, @columns, Query { page_size: max_entries })

  <data_table.Table
    table={@table}
    label="Stitches left after each row"
    class="count-table all-sizes"
    class.fits={sheet.sizes.size <= 8}
  >
    view cell(entry, field) {
      match field {
        "number" => <Margin kind={entry.kind} has_anchor={true}/>
        "text" => <Written entry={entry}/>
        "actions" => match entry.kind {
          :cast_on => {}
          :row(index, _) => if sheet.design.rows.get(index) is some(placed) {
            <RowButtons
              sheet={sheet}
              index={index}
              placed={placed}
              on.open={on.build(:saved_row(placed.id))}
              on.add_above={on.build(:new_row(placed.id))}
            />
          }
          :repeat(_, _) => if sheet.design.repeats.first_where(it => it.id == entry.id)
              is some(placed) {
            <RepeatButtons
              sheet={sheet}
              placed={placed}
              on.open={on.build(:saved_repeat(placed.id))}
            />
          }
        }
        else => if tallies.first_where(tally => "{tally.size.id}" == field) is some(tally) {
          <CountAfter tally={tally} kind={entry.kind}/>
        }
      }
    }
  </data_table.Table>
}

fn entries_of(design: Design) -> List<Entry> {
  entries.kinds_in(design).map(kind => match kind {
    :cast_on => entries.cast_on(design.sizes.map(size => size.cast_on))
    :row(index, _) => {
      placed = design.rows[index]
      Entry { id: placed.id, kind, text: notation.row_text(placed.row), note: placed.row.note }
    }
    :repeat(index, _) => {
      placed = design.repeats[index]
      Entry {
        id: placed.id,
        kind,
        text: notation.row_repeat_text(placed),
        note: placed.repeat.note,
      }
    }
  })
}

fn columns_for(design: Design, has_actions: Bool) -> List<Column> {
  var columns = entries.first_columns()
  for size in design.sizes {
    columns.push(
      data_table.column(
        "{size.id}",
        size.name,
        numeric: true,
        cell_class: "count-cell",
        has_data: false,
      )
    )
  }

  if has_actions {
    columns.push(data_table.actions_column("Actions", width: 96))
  }

  columns
}
