// Why multiplying gives the same count as working each stitch in turn.
part of working

proof fn repeating_multiplies(stitches: [Stitch], times: Int, weight: fn(Stitch) -> Int) {
  require times >= 0

  claim stitches.repeat(times).sum(weight) == times * stitches.sum(weight)

  if times > 0 { repeating_multiplies(stitches, times - 1, weight) }
}

proof fn runs_add_up(runs: [Run], weight: fn(Stitch) -> Int) {
  claim runs.flat_map(run => [run.stitch].repeat(run.count)).sum(weight)
    == runs.sum(run => run.count * weight(run.stitch))

  if runs.last() is some(last) {
    runs_add_up(runs[..runs.size - 1], weight)
    repeating_multiplies([last.stitch], last.count, weight)
  }
}

proof fn part_adds_its_stitches(parts: [LinePart], available: Int, index: Int) {
  require 0 <= index < parts.size

  spec used = uses(parts[..index], available)
  spec times = times_worked(parts[index], available - used)
  claim uses(parts[..index + 1], available) == used + times * taken_by(once(parts[index]))
  claim leaves(parts[..index + 1], available)
    == leaves(parts[..index], available) + times * made_by(once(parts[index]))

  prove identical(parts[..index + 1][..index], parts[..index])
  prove knitted(parts[..index + 1], available)
    == knitted(parts[..index], available) + once(parts[index]).repeat(times)
  repeating_multiplies(once(parts[index]), times, stitch => stitch.takes)
  repeating_multiplies(once(parts[index]), times, stitch => stitch.makes)
}
