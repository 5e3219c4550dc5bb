import ./design { GarmentSize, RowRepeat }
import ./instructions { Count }
import ./reading

fn knit(id: Str) -> PlacedRow {
  PlacedRow { id, row: reading.read_lines("Knit", 2).rows[0] catch _ { panic("it's readable") } }
}

fn repeat(start: Size, end: Size, more: List<Count> = [1, 1]) -> PlacedRepeat {
  PlacedRepeat { id: "{start}", start, end, repeat: RowRepeat { more } }
}

// Each letter is a row, and brackets are a repeat.
fn design_of(sketch: Str) -> Design {
  var rows = List<PlacedRow>(), repeats = List<PlacedRepeat>(), start: Size = 0
  for mark in sketch.chars {
    match mark {
      '[' => start = rows.size
      ']' => repeats.push(repeat(start, rows.size))
      else => rows.push(knit("{mark}"))
    }
  }

  sizes = List.filled_by(2, id => GarmentSize { id, name: ["S", "L"][id], cast_on: 1 })
  Design { sizes, rows, repeats }
}

fn sketch_of(design: Design) -> Text {
  var sketch = ""
  for index, placed in design.rows {
    if design.repeats.any(it => it.start == index) { sketch.add("[") }
    sketch.add(placed.id)
    if design.repeats.any(it => it.end == index + 1) { sketch.add("]") }
  }

  sketch
}

test "only rows that go between two of a repeat's rows join it" {
  expect List.filled_by(5, at => sketch_of(with_rows(design_of("a[bc][d]"), at, [
    knit("X"), knit("Y"),
  ]))) == ["XYa[bc][d]", "aXY[bc][d]", "a[bXYc][d]", "a[bc]XY[d]", "a[bc][d]XY"]
}

test "deleting a row shortens its repeat, or removes it" {
  expect List.filled_by(4, index => sketch_of(without_row(design_of("a[bc][d]"), index)))
    == ["[bc][d]", "a[c][d]", "a[b][d]", "a[bc]"]
}

test "a row steps over a whole repeat, or moves within its own" {
  moves: List<(Size, Size)> = [(0, 2), (4, 3), (4, 2), (1, 3), (2, 1)]
  expect moves.map(
    ((index, before)) => sketch_of(with_row_moved(design_of("a[bc][d]e"), index, before))
  ) == ["[bc]a[d]e", "a[bc]e[d]", "ae[bc][d]", "a[cb][d]e", "a[cb][d]e"]
}

fn members(design: Design) -> List<List<Text>> {
  design.repeats.map(it => design.rows[it.start..it.end].map(placed => placed.id).sorted())
}

test "no move takes a row into or out of a repeat, or loses one" {
  design = design_of("[ab]c[def][g]hi")
  (index, before) = (each(0..9), each(0..=9))
  moved = with_row_moved(design, index, before) catch _ {
    expect design.repeat_around(index) is some(own) and not (own.start <= before <= own.end)
    return
  }

  expect members(moved) == members(design)
  expect moved.rows.sorted_by(placed => placed.id) == design.rows
}

test "a repeat is refused if it overlaps another, or doesn't fit the pattern" {
  design = design_of("a[bc]d")
  expect sketch_of(with_repeats(design, [repeat(3, 4), repeat(0, 1)])) == "[a][bc][d]"
  expect with_repeats(design, [
    each(repeat(0, 2), repeat(0, 4), repeat(1, 2), repeat(1, 3), repeat(2, 4)),
  ]) fails e and e.message.starts_with("Repeats can't overlap or nest")
  expect with_repeats(design, [each(repeat(0, 0), repeat(4, 3), repeat(3, 5))]) fails e
    and e.message.starts_with("A repeat has to run")
  expect with_repeats(design, [repeat(0, 1, [1])]) fails e
    and e.message.starts_with("Give a number")
}

test "no change takes a size over 2,000 rows, and skipped rows don't count" {
  var plain = design_of("ab")
  plain.rows[1].row.is_worked = [true, false]
  full = with_repeats(plain, [repeat(0, 2, [0, 1_999])])
  expect with_repeats(plain, [repeat(0, 2, [0, 2_000])]) fails e
    and e.message == "Size L would work 2,001 rows. A size can work up to 2,000, repeats included."
  expect with_rows(full, 2, [knit("c")]) fails e and e.message.contains("2,001 rows")
  expect with_rows(full, 1, [knit("c")]) fails e and e.message.contains("4,000 rows")
  expect with_row_changed(full, 1, knit("b").row) fails e and e.message.contains("4,000 rows")
}
