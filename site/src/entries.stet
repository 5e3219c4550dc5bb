// The entries that both tables of counts list: the cast-on, each row, and each repeat under its
// rows.
import fields
import icons { Icon }
import extra/data_table { Column }
import ../../share/design { Design, max_rows }
import ../../share/instructions { Count }
import ../../share/notation
import ../../share/tally { Tally }
import ./count_cell { CountCell }

// `index` is its place among the pattern's rows, or among its repeats.
pub type Kind = cast_on | row(index: Size, bar: Bar) | repeat(index: Size, last_row: Int)

// A bar runs down the side of a repeat's rows, and ends at the repeat.
pub type Bar = absent | starts | goes_on

// Only a size's own table has `uses` and `open_parts`.
pub data Entry {
  id: Text,
  kind: Kind,
  text: Text,
  note: Text = "",
  uses: Int? = none,
  open_parts: Text = "",
}

pub Entry is fields.Fields

pub const max_entries = 1 + 2 * max_rows

// What a table lists, in order. With `only_for`, that's just what's in the instructions of the size
// at that position.
pub fn kinds_in(design: Design, only_for: Size? = none) -> List<Kind> {
  var kinds: List<Kind> = [:cast_on], done: Size = 0
  for index, placed in design.repeats {
    if only_for is some(position) and design.repeat_at(placed, position) is none { continue }
    kinds.append(
      rows_between(design, done, placed.start, only_for).map(it => Kind.row(it, :absent))
    )
    for i, row in rows_between(design, placed.start, placed.end, only_for) {
      kinds.push(:row(row, if i == 0 { :starts } else { :goes_on }))
    }

    kinds.push(:repeat(index, placed.end))
    done = placed.end
  }

  kinds + rows_between(design, done, design.rows.size, only_for).map(it => Kind.row(it, :absent))
}

// The indexes of the rows that are listed from `start` up to `end`.
fn rows_between(design: Design, start: Size, end: Size, only_for: Size?) -> List<Size> {
  var listed = List<Size>()
  for index in start..end {
    if only_for is some(position) and not design.rows[index].row.is_worked[position] { continue }
    listed.push(index)
  }

  listed
}

pub fn cast_on(counts: [Count]) -> Entry {
  Entry { id: "cast-on", kind: :cast_on, text: "Cast on {notation.numbers(counts)}" }
}

// The columns for `Margin` and `Written`.
pub fn first_columns() -> List<Column> {
  [
    data_table.column("number", "Row", numeric: true, cell_class: "number-cell", has_data: false),
    data_table.column("text", "Instructions", sortable: false, cell_class: "wrap"),
  ]
}

// A row's number or a repeat's mark, with its piece of the bar. A failure links to the anchor.
pub view Margin(kind: Kind, has_anchor: Bool = false) {
  match kind {
    :cast_on => {}
    :row(index, bar) => <span
      id={if has_anchor { "row-{index + 1}" }}
      class="muted row-number"
      class.repeated={bar is not :absent}
      class.repeat-start={bar is :starts}
    >
      "{index + 1}"
    </span>
    :repeat(_, last_row) => <span
      id={if has_anchor { "repeat-{last_row}" }}
      class="repeated repeat-mark"
    >
      <Icon name={icons.repeat}/>
    </span>
  }
}

pub view Written(entry: Entry) {
  <span class="notation">{entry.text}</span>
  if not entry.note.is_empty() { <small class="row-note">{entry.note}</small> }
  if not entry.open_parts.is_empty() { <small class="open-parts">{entry.open_parts}</small> }
}

pub view CountAfter(tally: Tally, kind: Kind) {
  match kind {
    :cast_on => <span class="count">"{tally.size.cast_on}"</span>
    :row(index, _) => if tally.cells.get(index) is some(cell) {
      <CountCell cell={cell}/>
      if tally.later_failure_of(index + 1) is some(time) {
        <strong class="later-failure">"fails {notation.ordinal(time)} time"</strong>
      }
    }
    :repeat(index, _) => if tally.repeat_cells.get(index) is some(cell) { <CountCell cell={cell}/> }
  }
}
