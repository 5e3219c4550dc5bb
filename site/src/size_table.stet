// The rows that one size works, with the stitches that each uses and leaves.
import extra/data_table { Query }
import ../../share/design { Design }
import ../../share/instructions { Line }
import ../../share/notation
import ../../share/tally { Tally }
import ../../share/working
import ./entries { CountAfter, Entry, Margin, Written, max_entries }

pub view SizeTable(design: Design, position: Size, tally: Tally) {
  live listed = entries_of(design, position, tally)
  live columns = entries.first_columns() + [
    data_table.column("uses", "Uses", sortable: false),
    data_table.column("leaves", "Leaves", numeric: true, cell_class: "count-cell", has_data: false),
  ]

  live table =
    data_table.table(@listed, entry => entry.id, @columns, Query { page_size: max_entries })

  <data_table.Table
    table={@table}
    label="This size's rows"
    cards={false}
    class="count-table one-size fits"
  >
    view cell(entry, field) {
      match field {
        "number" => <Margin kind={entry.kind}/>
        "text" => <Written entry={entry}/>
        "uses" => if entry.uses is some(uses) { <span class="muted used">"{uses}"</span> }
        else => <CountAfter tally={tally} kind={entry.kind}/>
      }
    }
  </data_table.Table>
  <p class="rows-in-all">"This size works {tally.rows_in_all.with_noun("row", "rows")} in all."</p>
}

fn entries_of(design: Design, position: Size, tally: Tally) -> List<Entry> {
  entries.kinds_in(design, only_for: position).map(kind => match kind {
    :cast_on => entries.cast_on([design.sizes[position].cast_on])
    :row(index, _) => {
      placed = design.rows[index]
      line = placed.row.line_at(position) else panic("a skipped row isn't listed")
      attempt = working.attempt_if_known(line, tally.cells[index].available())
      Entry {
        id: placed.id,
        kind,
        text: notation.line_text(line),
        note: line.note,
        uses: if attempt?.stuck_at is none { attempt?.takes } else { none },
        open_parts: open_parts_of(line, attempt?.open_times else []),
      }
    }
    :repeat(index, _) => {
      placed = design.repeats[index]
      own = design.repeat_at(placed, position) else panic("a repeat that's left out isn't listed")
      text = notation.line_repeat_text(notation.repeated_rows(placed), own)
      Entry { id: placed.id, kind, text, note: own.note }
    }
  })
}

// `times` is how often each of the line's open parts is worked, as far as that's known.
fn open_parts_of(line: Line, times: [Int]) -> Text {
  parts = line.parts.filter(part => part.until is not none)
  List
    .filled_by(
      times.size,
      i => "{notation.line_part_text(parts[i])}: {times[i].with_noun("time", "times")}",
    )
    .join("; ")
}
