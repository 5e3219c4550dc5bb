import ./design { GarmentSize, Part, PlacedRow, Row, Step }
import ./instructions { Repeat, Run }

// There are few kinds of row, so that many are identical.
type Knits = Int where 1 <= it <= 3
type Few<T> = List<T> where it.size <= 7

fn line_of(knits: Int) -> Line {
  Line { repeats: [Repeat { runs: [Run { stitch: :k, count: knits }], times: 1 }] }
}

// A pattern in one size, which skips each row that's none.
fn design_of(rows: [Int?]) -> Design {
  placed = List.filled_by(rows.size, index => {
    part = Part { id: 0, steps: [Step { stitch: :k, counts: [rows[index] else 1] }] }
    PlacedRow { id: "{index}", row: Row { parts: [part], is_worked: [rows[index] is not none] } }
  })

  Design { sizes: [GarmentSize { id: 0, name: "S", cast_on: 1 }], rows: placed }
}

fn changes(before: [Int], today: [Int?]) -> List<RowChange> {
  since(before.map(line_of), design_of(today), 0)
}

// Undoes the changes as a reader would, going only by the numbers in today's table.
fn undone(today: [Int?], listed: [RowChange]) -> List<Line> {
  var under = List.filled(today.size + 1, List<Line>())
  for index, knits in today {
    if knits is some(count) { under[index + 1].push(line_of(count)) }
  }

  for change in listed {
    match change {
      :changed(number, was, now) => {
        expect under[number] == [now] and was != now
        under[number] = [was]
      }
      :added(number, line) => {
        expect under[number] == [line]
        under[number] = []
      }
      :removed(after, line) => {
        expect after is none or not under[after else 0].is_empty()
        under[after else 0].push(line)
      }
    }
  }

  under.flat_map(lines => copy lines)
}

test "undoing the changes in today's table gives the old rows" (
  before: Few<Knits>,
  today: Few<Knits?>,
) {
  (old_rows, new_rows) = (before.map(it => Int(it)), today.map(row => row.map(it => Int(it))))
  expect undone(new_rows, changes(old_rows, new_rows)) == old_rows.map(line_of)
}

// Tries every way of lining the rows up. Gives the most that can be left unmarked, and then the
// fewest changes that go with that, negated.
fn best(before: [Int], after: [Int]) -> (Int, Int) {
  if before.is_empty() or after.is_empty() { return (0, -(before.size + after.size)) }
  (paired, removed, added) =
    (best(before[1..], after[1..]), best(before[1..], after), best(before, after[1..]))
  first = if before[0] == after[0] { (paired.0 + 1, paired.1) } else { (paired.0, paired.1 - 1) }
  [first, (removed.0, removed.1 - 1), (added.0, added.1 - 1)].max() else panic("there are three")
}

test "no row is marked that needn't be" (before: Few<Knits>, after: Few<Knits>) {
  (old_rows, new_rows) = (before.map(it => Int(it)), after.map(it => Int(it)))
  listed = changes(old_rows, new_rows.map(it => some(it)))
  unmarked = after.size - listed.count(change => change is not :removed(_, _))
  expect (unmarked, -listed.size) == best(old_rows, new_rows)
}

test "changed rows keep their own numbers among 300 identical ones" {
  var today = List.filled(300, some(1))
  (today[9], today[36]) = (2, 3)
  expect changes(List.filled(300, 1), today)
    == [:changed(10, line_of(1), line_of(2)), :changed(37, line_of(1), line_of(3))]
}

test "rows that are removed together all go by the last row that's still there" {
  expect changes([1, 2, 3, 4, 5], [none, 3, none]) == [
    :removed(none, line_of(1)),
    :removed(none, line_of(2)),
    :removed(2, line_of(4)),
    :removed(2, line_of(5)),
  ]
}
