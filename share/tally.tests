import ./design { PlacedRepeat, PlacedRow, RowRepeat }
import ./failures { shortfall }
import ./instructions { Count }
import ./notation
import ./reading

// Both sizes cast on 10. Only the second works row 2, and row 4 is wrong for both.
fn sample() -> Design {
  var rows = List<PlacedRow>()
  for index, row in reading.read_lines("k8, k2tog\nm1, k9\nk9\nk20\nk20", 2).rows {
    rows.push(PlacedRow { id: "{index}", row })
  }

  rows[1].row.is_worked = [false, true]
  sizes: List<GarmentSize> = [
    GarmentSize { id: 0, name: "S", cast_on: 10 },
    GarmentSize { id: 1, name: "L", cast_on: 10 },
  ]
  Design { sizes, rows }
}

test "a skipped row carries the count over, and nothing is followed past a failure" {
  small = Tally(sample(), 0)
  expect small.cells
    == [:worked(10, 9), :skipped, :worked(9, 9), :failed(9, :miscounted(20)), :not_reached]
  expect small.counts == [10, 9, 9]
}

test "each size's failure is named by the pattern's own row numbers" {
  expect for_each_size(sample()).map(tally => tally.failure?.sentence() else "") == [
    "Row 4 uses 20 stitches, but row 3 leaves 9.",
    "Row 3 uses 9 stitches, but row 2 leaves 10.",
  ]
}

test "a new row is checked against the last one that its size works" {
  expect [0, 1, 2].map(index => available_at(sample(), index)[0]) == [10, 9, 9]
  expect available_at(sample(), 2)[1] == 10
  expect shortfall(9, 20) == "11 short" and shortfall(10, 9) == "1 left over"
}

// S skips rows 1, 3 and 4, so the row that fails is its second, and the pattern's fifth.
test "a failure below skipped rows has the pattern's number, and names the row that was worked" {
  var design = sample()
  design.rows.swap(0, 1)
  design.rows[2].row.is_worked[0] = false
  design.rows[3].row.is_worked[0] = false
  expect Tally(design, 0).failure?.sentence() == "Row 5 uses 20 stitches, but row 2 leaves 9."

  design.rows[1].row.is_worked[0] = false
  expect Tally(design, 0).failure?.sentence()
    == "Row 5 uses 20 stitches, but the cast-on leaves 10."
}

// Both sizes cast on 12. Only the second works row 2, and rows 1 and 2 are repeated.
fn halving(more: List<Count>, stated: List<Count>? = none) -> Design {
  var rows = List<PlacedRow>()
  for index, row in reading.read_lines("k2tog to end. 6 sts\nPurl\nk3", 2).rows {
    rows.push(PlacedRow { id: "{index}", row })
  }

  rows[1].row.is_worked = [false, true]
  Design {
    sizes: sample().sizes.map(size => GarmentSize { ..size, cast_on: 12 }),
    rows,
    repeats: [PlacedRepeat { id: "r", start: 0, end: 2, repeat: RowRepeat { more, stated } }],
  }
}

fn sentences(design: Design) -> List<Text> {
  for_each_size(design).map(tally => tally.failure?.sentence() else "")
}

test "a repeated row is counted every time, skipped every time, and held to its count once" {
  [small, large] = for_each_size(halving([1, 1], stated: [3, 3])) else panic("there are two")
  expect small.counts == [12, 6, 3, 3] and large.counts == [12, 6, 6, 3, 3, 3]
  expect small.rows_in_all == 3 and large.rows_in_all == 5
  expect small.cells == [:worked(12, 6), :skipped, :worked(3, 3)]
  expect small.repeat_cells == [:worked(3, 3)]
}

test "a failure says which time it is, or names the repeat" {
  expect sentences(halving([0, 2])) == [
    "Row 3 uses 3 stitches, but row 1 leaves 6.",
    "Row 1, the 3rd time, can't work “k2tog to end”: a repeat of 2 goes into 3 stitches with 1 over.",
  ]
  expect sentences(halving([0, 0], stated: [6, 3])) == [
    "Row 3 uses 3 stitches, but the repeat of rows 1-2 leaves 6.",
    "The repeat of rows 1-2 leaves 6 stitches, but the pattern says 3.",
  ]
  expect for_each_size(halving([0, 2])).map(tally => tally.repeat_cells[0])
    == [:worked(6, 6), :not_reached]
}

test "a new row in a repeat is checked on its first time, and one below it after the last" {
  expect [1, 2].map(index => available_at(halving([1, 0]), index)) == [[6, 6], [3, 6]]
}

test "sizes keep their repeats when they change places" {
  before = halving([0, 2], stated: [6, 3])
  size_id = each(0, 1)
  expect before.with_sizes(before.sizes.reversed()).instructions(size_id)
    == before.instructions(size_id)
}

expect [1, 2, 3, 4, 11, 12, 21, 113].map(notation.ordinal).join(" ")
  == "1st 2nd 3rd 4th 11th 12th 21st 113th"
