import ./design { GarmentSize, Part, PlacedRepeat, PlacedRow, Row, RowRepeat, Step }
import ./instructions { LinePart, Run }

// There are few kinds of row, so that many are identical.
type Knits = Int where 1 <= it <= 3
type Few<T> = List<T> where it.size <= 7

fn line_of(knits: Int) -> Line {
  Line { parts: [LinePart { runs: [Run { stitch: :k, count: knits }], times: 1 }] }
}

// A pattern in one size, which skips each row that's none.
fn design_of(rows: [Int?]) -> Design {
  placed = List.filled_by(rows.size, index => {
    part = Part { id: 0, steps: [Step { stitch: :k, counts: [rows[index] else 1] }] }
    PlacedRow { id: "{index}", row: Row { parts: [part], is_worked: [rows[index] is not none] } }
  })

  Design { sizes: [GarmentSize { id: 0, name: "S", cast_on: 1 }], rows: placed }
}

fn changes(before: [Int], today: [Int?]) -> List<RowChange> {
  decided = Instructions { size_name: "S", cast_on: 1, lines: before.map(line_of) }
  since(decided, design_of(today), 0).rows
}

// Undoes the changes as a reader would, going only by the numbers in today's table.
fn undone(today: [Int?], listed: [RowChange]) -> List<Line> {
  var under = List.filled(today.size + 1, List<Line>())
  for index, knits in today {
    if knits is some(count) { under[index + 1].push(line_of(count)) }
  }

  for change in listed {
    match change {
      :changed(number, was, now) => {
        expect under[number] == [now] and was != now
        under[number] = [was]
      }
      :added(number, line) => {
        expect under[number] == [line]
        under[number] = []
      }
      :removed(after, line) => {
        expect after is none or not under[after else 0].is_empty()
        under[after else 0].push(line)
      }
    }
  }

  under.flat_map(lines => copy lines)
}

test "undoing the changes in today's table gives the old rows" (
  before: Few<Knits>,
  today: Few<Knits?>,
) {
  (old_rows, new_rows) = (before.map(it => Int(it)), today.map(row => row.map(it => Int(it))))
  expect undone(new_rows, changes(old_rows, new_rows)) == old_rows.map(line_of)
}

// Tries every way of lining the rows up. Gives the most that can be left unmarked, and then the
// fewest changes that go with that, negated.
fn best(before: [Int], after: [Int]) -> (Int, Int) {
  if before.is_empty() or after.is_empty() { return (0, -(before.size + after.size)) }
  (paired, removed, added) =
    (best(before[1..], after[1..]), best(before[1..], after), best(before, after[1..]))
  first = if before[0] == after[0] { (paired.0 + 1, paired.1) } else { (paired.0, paired.1 - 1) }
  [first, (removed.0, removed.1 - 1), (added.0, added.1 - 1)].max() else panic("there are three")
}

test "no row is marked that needn't be" (before: Few<Knits>, after: Few<Knits>) {
  (old_rows, new_rows) = (before.map(it => Int(it)), after.map(it => Int(it)))
  listed = changes(old_rows, new_rows.map(it => some(it)))
  unmarked = after.size - listed.count(change => change is not :removed(_, _))
  expect (unmarked, -listed.size) == best(old_rows, new_rows)
}

test "changed rows keep their own numbers among 300 identical ones" {
  var today = List.filled(300, some(1))
  (today[9], today[36]) = (2, 3)
  expect changes(List.filled(300, 1), today)
    == [:changed(10, line_of(1), line_of(2)), :changed(37, line_of(1), line_of(3))]
}

test "rows that are removed together all go by the last row that's still there" {
  expect changes([1, 2, 3, 4, 5], [none, 3, none]) == [
    :removed(none, line_of(1)),
    :removed(none, line_of(2)),
    :removed(2, line_of(4)),
    :removed(2, line_of(5)),
  ]
}

// ## Repeats

// A digit is a row that knits that many, "-" is one that's skipped, and brackets are a repeat.
fn sketched(sketch: Str) -> Design {
  var rows = List<Int?>(), repeats = List<PlacedRepeat>(), start: Size = 0
  for mark in sketch.chars {
    match mark {
      '[' => start = rows.size
      ']' => repeats.push(PlacedRepeat {
        id: "",
        start,
        end: rows.size,
        repeat: RowRepeat { more: [1] },
      })
      else => rows.push("{mark}".to_int())
    }
  }

  Design { ..design_of(rows), repeats }
}

fn between(before: Str, after: Str) -> Changes {
  since(sketched(before).instructions_at(0), sketched(after), 0)
}

test "a repeat that's added, removed or given other rows goes by today's numbers" {
  expect between("123", "-[12]3").repeats == [:added("rows 2-3", "Repeat rows 2-3 once more")]
  expect between("[12]3", "-123").repeats == [:removed("rows 2-3", "Repeat rows 2-3 once more")]
  expect between("[12]3", "3").repeats == [:removed(none, "Repeat 2 rows once more")]
  expect between("[12]3", "-1[23]") == Changes {
    rows: [],
    repeats: [:changed("rows 3-4", "Repeat rows 2-3 once more", "Repeat rows 3-4 once more")],
  }

  expect between("[123]", "[13]").repeats == [
    :changed(
      "rows 1-2",
      "Repeat rows 1-2 (3 rows) once more",
      "Repeat rows 1-2 (2 rows) once more",
    ),
  ]
}

test "a repeat isn't shown for being renumbered, even among identical rows" {
  shown = between("1[11]1", each("11[11]1", "1[11]11", "[11]1", "1[11]", "-1[1-2]1"))
  expect shown.rows.size == 1 and shown.repeats == []
}

// Each run of rows is a repeat if it says so.
type Runs = List<(Knits, Knits?, Bool)> where it.size <= 3

fn sketch_of(runs: Runs) -> Text {
  runs
    .map(((first, second, is_repeat)) => {
      rows = "{first}{second.map(it => "{it}") else "-"}"
      if is_repeat { "[{rows}]" } else { rows }
    })
    .join("")
}

test "something is shown just if the instructions differ" (before: Runs, other: Runs) {
  // Unrelated rows nearly always differ, so this also tries the same rows with other repeats.
  var alike = copy before
  for i in 0..min(before.size, other.size) { alike[i].2 = other[i].2 }
  (was, now) = (sketch_of(before), sketch_of(each(other, alike)))
  expect (between(was, now) == Changes { rows: [], repeats: [] })
    == (sketched(was).instructions_at(0) == sketched(now).instructions_at(0))
}
