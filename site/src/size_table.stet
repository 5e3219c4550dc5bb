// The rows that one size works, with the stitches that each uses and leaves.
import fields
import icons { Icon }
import extra/data_table { Query }
import ../../share/design { Design }
import ../../share/instructions { Line }
import ../../share/notation
import ../../share/tally { Tally }
import ../../share/working
import ./count_table { CountAfter, Written, max_entries }

// The first is the cast-on, whose number is 0. A repeat has the number of its last row, and
// `repeat` is its index among the repeats.
pub data SizeRow {
  number: Int,
  text: Text,
  note: Text = "",
  uses: Int? = none,
  open_parts: Text = "",
  repeat: Int? = none,
  is_repeated: Bool = false,
  starts_repeat: Bool = false,
}

pub SizeRow is fields.Fields

pub view SizeTable(design: Design, position: Size, tally: Tally) {
  live rows = rows_of(design, position, tally)
  live columns = [
    data_table.column("number", "Row", sortable: false, cell_class: "number-cell"),
    data_table.column("text", "Instructions", sortable: false, cell_class: "wrap"),
    data_table.column("uses", "Uses", sortable: false),
    data_table.column("leaves", "Leaves", numeric: true, cell_class: "count-cell", has_data: false),
  ]

  live table = data_table.table(@rows, row => "{row.number} {row.repeat is none}", @columns, Query {
    page_size: max_entries,
  })

  <data_table.Table
    table={@table}
    label="This size's rows"
    cards={false}
    class="count-table one-size fits"
  >
    view cell(row, field) {
      match field {
        "number" => if row.repeat is not none {
          <span class="repeated repeat-mark"><Icon name={icons.repeat}/></span>
        } else if row.number > 0 {
          <span
            class="muted row-number"
            class.repeated={row.is_repeated}
            class.repeat-start={row.starts_repeat}
          >
            "{row.number}"
          </span>
        }
        "text" => {
          <Written text={row.text} note={row.note}/>
          if not row.open_parts.is_empty() { <small class="open-parts">{row.open_parts}</small> }
        }
        "uses" => if row.uses is some(uses) { <span class="muted used">"{uses}"</span> }
        else => <CountAfter tally={tally} number={row.number} repeat={row.repeat}/>
      }
    }
  </data_table.Table>
  <p class="rows-in-all">"This size works {tally.rows_in_all.with_noun("row", "rows")} in all."</p>
}

fn rows_of(design: Design, position: Size, tally: Tally) -> List<SizeRow> {
  var rows: List<SizeRow> = [
    SizeRow { number: 0, text: "Cast on {design.sizes[position].cast_on}" },
  ]
  for index, placed in design.rows {
    line = placed.row.line_at(position) else continue
    attempt = working.attempt_if_known(line, tally.cells[index].available())
    rows.push(SizeRow {
      number: index + 1,
      text: notation.line_text(line),
      note: line.note,
      uses: if attempt?.stuck_at is none { attempt?.takes } else { none },
      open_parts: open_parts_of(line, attempt?.open_times else []),
    })
  }

  for index, placed in design.repeats {
    own = design.repeat_at(placed, position) else continue
    for edit row in rows {
      if placed.start < row.number <= placed.end { row.is_repeated = true }
    }

    rows[1 + own.start].starts_repeat = true  // The cast-on comes before the size's lines.
    text = notation.line_repeat_text(notation.rows_of(placed), own)
    rows.push(SizeRow { number: placed.end, text, note: own.note, repeat: index })
  }

  rows.sorted_by(row => row.number)
}

// `times` is how often each of the line's open parts is worked, as far as that's known.
fn open_parts_of(line: Line, times: [Int]) -> Text {
  parts = line.repeats.filter(part => part.until is not none)
  List
    .filled_by(
      times.size,
      i => "{notation.repeat_text(parts[i])}: {times[i].with_noun("time", "times")}",
    )
    .join("; ")
}
