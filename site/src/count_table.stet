// The pattern's rows, with the stitches that each leaves in every size.
import fields
import icons { Icon }
import extra/data_table { Column, Query }
import ../../share/design { Design, max_rows }
import ../../share/failures
import ../../share/notation
import ../../share/tally { Cell, Tally }
import ../../src/sheets { Sheet }
import ./repeat_forms { RepeatButtons }
import ./row_dialogs { Building, RowButtons }

// The first entry is the cast-on, whose number is 0. A repeat has the number of its last row, and
// `repeat` is its index among the repeats.
pub data Entry { id: Text, number: Int, text: Text, note: Text = "", repeat: Int? = none }

pub Entry is fields.Fields

// The cast-on, and each row with a repeat under it.
pub const max_entries = 1 + 2 * max_rows

pub view CountTable(sheet: Sheet, tallies: List<Tally>, on.build: Building) {
  live entries = entries_of(sheet.design)
  live columns = columns_for(sheet.design, has_actions: sheet.may_change)
  live table =
    data_table.table(@entries, entry => entry.id, @columns, Query { page_size: max_entries })

  <data_table.Table
    table={@table}
    label="Stitches left after each row"
    class="count-table all-sizes"
    class.fits={sheet.sizes.size <= 8}
  >
    view cell(entry, field) {
      match field {
        "number" => if entry.repeat is not none {
          <span id="repeat-{entry.number}" class="repeated repeat-mark">
            <Icon name={icons.repeat}/>
          </span>
        } else if entry.number > 0 {
          <span
            id="row-{entry.number}"
            class="muted"
            class.repeated={sheet.design.repeat_around(entry.number - 1) is not none}
            class.repeat-start={
              sheet.design.repeat_around(entry.number - 1)?.start == entry.number - 1
            }
          >
            "{entry.number}"
          </span>
        }
        "text" => <Written text={entry.text} note={entry.note}/>
        "actions" => if entry.repeat is not none {
          if sheet.design.repeats.first_where(it => it.id == entry.id) is some(placed) {
            <RepeatButtons
              sheet={sheet}
              placed={placed}
              on.open={on.build(:saved_repeat(placed.id))}
            />
          }
        } else if entry.number > 0 and sheet.design.rows.get(entry.number - 1) is some(placed) {
          <RowButtons
            sheet={sheet}
            index={entry.number - 1}
            placed={placed}
            on.build={on.build(value)}
          />
        }
        else => if tallies.first_where(tally => "{tally.size.id}" == field) is some(tally) {
          <CountAfter tally={tally} number={entry.number} repeat={entry.repeat}/>
        }
      }
    }
  </data_table.Table>
}

fn entries_of(design: Design) -> List<Entry> {
  cast_on = notation.numbers(design.sizes.map(size => size.cast_on))
  var entries: List<Entry> = [Entry { id: "cast-on", number: 0, text: "Cast on {cast_on}" }]
  for index, placed in design.rows {
    text = notation.row_text(placed.row)
    entries.push(Entry { id: placed.id, number: index + 1, text, note: placed.row.note })
    repeat = design.repeats.find_where(it => it.end == index + 1) else continue
    under = design.repeats[repeat]
    entries.push(Entry {
      id: under.id,
      number: index + 1,
      text: notation.row_repeat_text(under),
      note: under.repeat.note,
      repeat,
    })
  }

  entries
}

fn columns_for(design: Design, has_actions: Bool) -> List<Column> {
  var columns: List<Column> = [
    data_table.column("number", "Row", sortable: false, cell_class: "number-cell"),
    data_table.column("text", "Instructions", sortable: false, cell_class: "wrap"),
  ]

  for size in design.sizes {
    columns.push(
      data_table.column(
        "{size.id}",
        size.name,
        numeric: true,
        cell_class: "count-cell",
        has_data: false,
      )
    )
  }

  if has_actions {
    columns.push(data_table.actions_column("Actions", width: 96))
  }

  columns
}

pub view Written(text: Str, note: Str) {
  <span class="notation">{text}</span>
  if not note.is_empty() { <small class="row-note">{note}</small> }
}

pub view CountAfter(tally: Tally, number: Int, repeat: Int?) {
  if repeat is some(index) {
    if tally.repeat_cells.get(index) is some(cell) { <CountCell cell={cell}/> }
  } else if number == 0 {
    <span class="count">"{tally.size.cast_on}"</span>
  } else if tally.cells.get(number - 1) is some(cell) {
    <CountCell cell={cell}/>
    if tally.later_failure_of(number) is some(time) {
      <strong class="later-failure">"fails {notation.ordinal(time)} time"</strong>
    }
  }
}

pub view CountCell(cell: Cell) {
  match cell {
    :worked(takes, makes) => <span class="count">
      if makes > takes { <small class="change">"+{makes - takes} "</small> }
      if makes < takes { <small class="change">"−{takes - makes} "</small> }
      "{makes}"
    </span>
    :failed(available, fault) => <strong
      class="count failed"
      data-tip={if fault is :miscounted(needed) { "Uses {needed} of {available}" }}
    >
      {failures.in_brief(fault, available)}
    </strong>
    :skipped => <span class="count unknown" data-tip="This size doesn't work this row">"skip"</span>
    :not_reached => <span class="count unknown" data-tip="An earlier row fails">"?"</span>
  }
}
