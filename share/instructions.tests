import ./working { Attempt }

fn line(runs: [(Stitch, Count)], times: Count = 1) -> Line {
  Line { parts: [LinePart { runs: runs.map(((stitch, count)) => Run { stitch, count }), times }] }
}

fn from(cast_on: Count, lines: List<Line>) -> Instructions {
  Instructions { size_name: "M", cast_on, lines }
}

test "a repeat multiplies what its stitches take and make" {
  lace = Attempt(line([(:k, 3), (:yo, 1), (:k2tog, 2), (:kfb, 1)], times: 4), 32)
  expect lace.takes == 32 and lace.makes == 32
  crown = Attempt(line([(:k, 6), (:ssk, 1)], times: 10), 80)
  expect crown.takes == 80 and crown.makes == 70
}

test "the first row has to use the stitches that were cast on" {
  expect from(10, [line([(:k, 10)])]).adds_up()
  expect from(10, [line([(:k, 9)])]).knit() == Knitting { counts: [10], fault: :miscounted(9) }
  expect from(10, [line([(:k, 11)])]).knit() == Knitting { counts: [10], fault: :miscounted(11) }
}

test "only the first of two mistakes is reported" {
  lines = [line([(:k2tog, 5)]), line([(:p, 10)]), line([(:k, 3)])]
  expect from(10, lines).knit() == Knitting { counts: [10, 5], fault: :miscounted(10) }
}

test "a size with no rows has no mistake, but doesn't add up" {
  expect from(10, []).knit().fault is none and not from(10, []).adds_up()
}

// Knits the lines a stitch at a time, and returns the first that runs out of stitches or leaves
// some over. It shares no arithmetic with the code, and doesn't read the table of stitches.
fn knit(cast_on: Int, lines: [Line]) -> Int? {
  var left = cast_on
  for index, row in lines {
    var right = 0
    for stitch in one_by_one(row) {
      match stitch {
        :k | :p | :sl => (left, right) = (left - 1, right + 1)
        :m1 | :yo => right += 1
        :kfb => (left, right) = (left - 1, right + 2)
        :k2tog | :p2tog | :ssk => (left, right) = (left - 2, right + 1)
      }
    }

    if left != 0 { return index }
    left = right
  }

  none
}

fn one_by_one(row: Line) -> List<Stitch> {
  var all = List<Stitch>()
  for part in row.parts {
    for _ in 0..part.times {
      for run in part.runs { all.grow_by(run.count, run.stitch) }
    }
  }

  all
}

type Few = Int where 0 <= it <= 3
type Runs = List<(Stitch, Few)> where it.size <= max_steps

// Random rows seldom add up, so most are filled out with plain knitting until they do.
test "the count agrees with knitting each stitch" (rows: List<(Runs, Few, Few)>) {
  var lines = List<Line>(), on_needle = 60
  for (runs, times, luck) in rows {
    var row = line(runs.map(((stitch, count)) => (stitch, Count(count))), times)
    if luck > 0 and Count.of(on_needle - Attempt(row, on_needle).takes) is some(rest) {
      row.parts.append(line([(:k, rest)]).parts)
    }

    on_needle = Attempt(row, on_needle).makes
    lines.push(row)
  }

  knitting = from(60, lines).knit()
  expect knitting.fault.map(_ => knitting.counts.size - 1) == knit(60, lines)
}
