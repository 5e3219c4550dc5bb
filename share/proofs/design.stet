// Why a size's printed rows have the same stitches as the pattern asks of it.
part of design

proof fn zeros_add_no_stitches(steps: [Step], position: Size) {
  claim printed.runs_for(steps, position).flat_map(run => [run.stitch].repeat(run.count))
    == steps.flat_map(step => [step.stitch].repeat(printed.count_for(step, position)))

  if steps.size > 0 { zeros_add_no_stitches(steps[..steps.size - 1], position) }
}

proof fn brackets_add_no_stitches(runs: [Run]) {
  claim runs.map(run => Repeat { runs: [run], times: 1 }).flat_map(repeat => repeat.stitches())
    == runs.flat_map(run => [run.stitch].repeat(run.count))

  if runs.size > 0 { brackets_add_no_stitches(runs[..runs.size - 1]) }
}

proof fn part_keeps_its_stitches(part: Part, position: Size) {
  claim printed.part_for(part, position).flat_map(repeat => repeat.stitches())
    == printed.part_stitches(part, position)
  claim every repeat in printed.part_for(part, position) { printed.has_no_zeros(repeat) }

  zeros_add_no_stitches(part.steps, position)
  brackets_add_no_stitches(printed.runs_for(part.steps, position))
}

proof fn parts_keep_their_stitches(parts: [Part], position: Size) {
  spec repeats = parts.flat_map(part => printed.part_for(part, position))
  claim repeats.flat_map(repeat => repeat.stitches())
    == parts.flat_map(part => printed.part_stitches(part, position))
  claim every repeat in repeats { printed.has_no_zeros(repeat) }

  if parts.last() is some(last) {
    parts_keep_their_stitches(parts[..parts.size - 1], position)
    part_keeps_its_stitches(last, position)
  }
}
