fn size(id: Int, name: Str, cast_on: CastOn) -> GarmentSize { GarmentSize { id, name, cast_on } }

fn run(stitch: Stitch, count: Count) -> Run { Run { stitch, count } }

// Row 1 is k0 (0, 2), [k2, p2] 1 (2, 2) times. Row 2 is p10, and only L works it.
fn ribbing() -> Design {
  edge = Part { id: 0, steps: [Step { stitch: :k, counts: [0, 0, 2] }] }
  steps: List<Step> = [
    Step { stitch: :k, counts: [2, 2, 2] },
    Step { stitch: :p, counts: [2, 2, 2] },
  ]
  first = Row {
    parts: [edge, Part { id: 1, steps, times: [1, 2, 2] }],
    is_worked: [true, true, true],
  }

  second = Row {
    parts: [Part { id: 0, steps: [Step { stitch: :p, counts: [10, 10, 10] }] }],
    is_worked: [false, false, true],
  }

  Design {
    sizes: [size(1, "S", 4), size(2, "M", 8), size(3, "L", 10)],
    rows: [PlacedRow { id: "a", row: first }, PlacedRow { id: "b", row: second }],
  }
}

test "each size gets its own numbers, without what it works 0 times" {
  (k2, p2) = (run(:k, 2), run(:p, 2))
  expect ribbing().instructions_at(0).lines
    == [Line { parts: [LinePart { runs: [k2], times: 1 }, LinePart { runs: [p2], times: 1 }] }]
  expect ribbing().instructions_at(1).lines
    == [Line { parts: [LinePart { runs: [k2, p2], times: 2 }] }]
  expect ribbing().instructions_at(2).lines.map(line => working.Attempt(line, 10).takes) == [10, 10]
  expect ribbing().instructions_at(each(0, 1, 2)).adds_up()
  expect ribbing().instructions(4) is none
}

test "sizes keep their instructions when others are moved, added or removed" {
  before = ribbing()
  after =
    before.with_sizes([size(8, "XS", 4), size(3, "L", 10), size(9, "XL", 10), size(1, "S", 4)])
  expect after.instructions(1) == before.instructions(1)
  expect after.instructions(3) == before.instructions(3)
  expect after.instructions(2) is none
  expect after.instructions(9)?.lines == before.instructions(3)?.lines
  expect after.instructions(8)?.lines == before.instructions(1)?.lines
}

test "a pattern has at least one size, and no two that could be confused" {
  expect Sizes.of([]) is none
  expect Sizes.of([size(1, "S", 4), size(1, "M", 4)]) is none
  expect Sizes.of([size(1, "xl", 4), size(2, "XL ", 4)]) is none
}

test "a row only fits as many sizes as all of its lists do" {
  row = copy ribbing().rows[0].row
  expect row.fits(3) and not row.fits(each(2, 4))
  short = Part { ..row.parts[1], times: [1, 2] }
  expect not Row { ..row, parts: [short] }.fits(3)
}
