fn fixed(stitch: Stitch, count: Count) -> LinePart {
  LinePart { runs: [Run { stitch, count }], times: 1 }
}

fn open(stitch: Stitch, until: Count) -> LinePart { LinePart { ..fixed(stitch, 1), until } }

test "each open part is worked until its number remain, which may be 0 times" {
  line = Line { parts: [fixed(:k, 1), open(:k2tog, 3), open(:kfb, 0)] }
  expect Attempt(line, 10) == Attempt { takes: 10, makes: 10, open_times: [3, 3] }
  expect Attempt(line, 4) == Attempt { takes: 4, makes: 7, open_times: [0, 3] }
  expect work(line, 9) == :failed(:stuck(open(:k2tog, 3), 8))
  expect work(line, 2) == :failed(:stuck(open(:k2tog, 3), 1))
}

test "an open part that uses no stitch fails, even with nothing left for it" {
  expect work(Line { parts: [open(:k, 0), open(:yo, 0)] }, 5) == :failed(:stuck(open(:yo, 0), 0))
}

test "only a row with an open part fails for leaving over 9,999" {
  line = Line { parts: [fixed(:m1, 1), open(:k, 0)] }
  expect work(line, 9_998) == :leaves(9_999) and work(line, 9_999) == :failed(:too_many(10_000))
  expect work(Line { parts: [fixed(:kfb, 9_999)] }, 9_999) == :leaves(19_998)
}
