// Why multiplying gives the same count as working each stitch in turn.
part of working

proof fn repeating_multiplies(stitches: [Stitch], times: Int, weight: fn(Stitch) -> Int) {
  require times >= 0

  claim stitches.repeat(times).sum(weight) == times * stitches.sum(weight)

  if times > 0 { repeating_multiplies(stitches, times - 1, weight) }
}

proof fn runs_add_up(runs: [Run], weight: fn(Stitch) -> Int) {
  claim runs.flat_map(run => [run.stitch].repeat(run.count)).sum(weight)
    == runs.sum(run => run.count * weight(run.stitch))

  if runs.last() is some(last) {
    runs_add_up(runs[..runs.size - 1], weight)
    repeating_multiplies([last.stitch], last.count, weight)
  }
}
