import ./design { PlacedRow }
import ./failures { shortfall }
import ./reading

// Both sizes cast on 10. Only the second works row 2, and row 4 is wrong for both.
fn sample() -> Design {
  var rows = List<PlacedRow>()
  for index, row in reading.read_rows("k8, k2tog\nm1, k9\nk9\nk20\nk20", 2) {
    rows.push(PlacedRow { id: "{index}", row })
  }

  rows[1].row.is_worked = [false, true]
  sizes: List<GarmentSize> = [
    GarmentSize { id: 0, name: "S", cast_on: 10 },
    GarmentSize { id: 1, name: "L", cast_on: 10 },
  ]
  Design { sizes, rows }
}

test "a skipped row carries the count over, and nothing is followed past a failure" {
  small = Tally(sample(), 0)
  expect small.cells
    == [:worked(10, 9), :skipped, :worked(9, 9), :failed(9, :miscounted(20)), :not_reached]
  expect small.counts == [10, 9, 9]
}

test "each size's failure is named by the pattern's own row numbers" {
  expect for_each_size(sample()).map(tally => tally.failure?.sentence() else "") == [
    "Row 4 uses 20 stitches, but row 3 leaves 9.",
    "Row 3 uses 9 stitches, but row 2 leaves 10.",
  ]
}

test "a new row is checked against the last one that its size works" {
  expect [0, 1, 2].map(index => available_at(sample(), index)[0]) == [10, 9, 9]
  expect available_at(sample(), 2)[1] == 10
  expect shortfall(9, 20) == "11 short" and shortfall(10, 9) == "1 left over"
}

// S skips rows 1, 3 and 4, so the row that fails is its second, and the pattern's fifth.
test "a failure below skipped rows has the pattern's number, and names the row that was worked" {
  var design = sample()
  design.rows.swap(0, 1)
  design.rows[2].row.is_worked[0] = false
  design.rows[3].row.is_worked[0] = false
  expect Tally(design, 0).failure?.sentence() == "Row 5 uses 20 stitches, but row 2 leaves 9."

  design.rows[1].row.is_worked[0] = false
  expect Tally(design, 0).failure?.sentence()
    == "Row 5 uses 20 stitches, but the cast-on leaves 10."
}
