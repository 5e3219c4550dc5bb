// The rows that one size works, with the stitches that each uses and leaves.
import fields
import extra/data_table { Query }
import ../../share/design { Design, max_rows }
import ../../share/instructions { Line }
import ../../share/notation
import ../../share/tally { Tally }
import ../../share/working
import ./count_table { CountAfter, Written }

// The first is the cast-on, whose number is 0.
pub data SizeRow {
  number: Int,
  text: Text,
  note: Text = "",
  uses: Int? = none,
  open_parts: Text = "",
}

pub SizeRow is fields.Fields

pub view SizeTable(design: Design, position: Size, tally: Tally) {
  live rows = rows_of(design, position, tally)
  live columns = [
    data_table.column("number", "Row", sortable: false, cell_class: "number-cell"),
    data_table.column("text", "Instructions", sortable: false, cell_class: "wrap"),
    data_table.column("uses", "Uses", sortable: false),
    data_table.column("leaves", "Leaves", numeric: true, cell_class: "count-cell", has_data: false),
  ]

  live table =
    data_table.table(@rows, row => "{row.number}", @columns, Query { page_size: max_rows + 1 })

  <data_table.Table
    table={@table}
    label="This size's rows"
    cards={false}
    class="count-table one-size fits"
  >
    view cell(row, field) {
      match field {
        "number" => if row.number > 0 { <span class="muted row-number">"{row.number}"</span> }
        "text" => {
          <Written text={row.text} note={row.note}/>
          if not row.open_parts.is_empty() { <small class="open-parts">{row.open_parts}</small> }
        }
        "uses" => if row.uses is some(uses) { <span class="muted used">"{uses}"</span> }
        else => <CountAfter tally={tally} number={row.number}/>
      }
    }
  </data_table.Table>
}

fn rows_of(design: Design, position: Size, tally: Tally) -> List<SizeRow> {
  var rows: List<SizeRow> = [
    SizeRow { number: 0, text: "Cast on {design.sizes[position].cast_on}" },
  ]
  for index, placed in design.rows {
    line = placed.row.line_at(position) else continue
    attempt = working.attempt_if_known(line, tally.cells[index].available())
    rows.push(SizeRow {
      number: index + 1,
      text: notation.line_text(line),
      note: line.note,
      uses: if attempt?.stuck_at is none { attempt?.takes } else { none },
      open_parts: open_parts_of(line, attempt?.open_times else []),
    })
  }

  rows
}

// `times` is how often each of the line's open parts is worked, as far as that's known.
fn open_parts_of(line: Line, times: [Int]) -> Text {
  parts = line.repeats.filter(part => part.until is not none)
  List
    .filled_by(
      times.size,
      i => "{notation.repeat_text(parts[i])}: {times[i].with_noun("time", "times")}",
    )
    .join("; ")
}
