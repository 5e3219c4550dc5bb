// Why a size's printed rows have the same stitches as the pattern asks of it.
part of design

proof fn zeros_add_no_stitches(steps: [Step], position: Size) {
  claim printed.runs_for(steps, position).flat_map(run => [run.stitch].repeat(run.count))
    == steps.flat_map(step => [step.stitch].repeat(printed.count_for(step, position)))

  if steps.size > 0 { zeros_add_no_stitches(steps[..steps.size - 1], position) }
}

proof fn brackets_add_no_stitches(runs: [Run], available: Int) {
  claim working.knitted(runs.map(run => LinePart { runs: [run], times: 1 }), available)
    == runs.flat_map(run => [run.stitch].repeat(run.count))

  if runs.size > 0 { brackets_add_no_stitches(runs[..runs.size - 1], available) }
}

proof fn part_keeps_its_stitches(part: Part, position: Size, available: Int) {
  claim working.knitted(printed.part_for(part, position), available)
    == printed.part_stitches(part, position, available)

  zeros_add_no_stitches(part.steps, position)
  brackets_add_no_stitches(printed.runs_for(part.steps, position), available)
}

proof fn later_parts_get_the_rest(first: [LinePart], later: [LinePart], available: Int) {
  claim working.knitted(first + later, available)
    == working.knitted(first, available)
      + working.knitted(later, available - working.uses(first, available))

  if later.size > 0 {
    later_parts_get_the_rest(first, later[..later.size - 1], available)
    prove identical((first + later)[..first.size + later.size - 1], first + later[..later.size - 1])
  }
}

proof fn parts_keep_their_stitches(parts: [Part], position: Size, available: Int) {
  claim working.knitted(parts.flat_map(part => printed.part_for(part, position)), available)
    == printed.row_stitches(parts, position, available)

  if parts.last() is some(last) {
    before = parts[..parts.size - 1]
    parts_keep_their_stitches(before, position, available)
    remaining = available - stitches.taken_by(printed.row_stitches(before, position, available))
    part_keeps_its_stitches(last, position, remaining)
    first = before.flat_map(part => printed.part_for(part, position))
    later_parts_get_the_rest(first, printed.part_for(last, position), available)
    prove identical(
      parts.flat_map(part => printed.part_for(part, position)),
      first + printed.part_for(last, position),
    )
  }
}

// How the pattern's rows line up with a size's lines, which leave out the rows that it skips.
proof fn row_has_its_line(design: Design, position: Size, index: Int) {
  spec line = printed.lines_above(design, position, index)
  spec worked = printed.rows_for(design, position)

  require 0 <= index < design.rows.size

  claim if printed.is_worked_by(design.rows[index].row, position) {
    printed.lines_above(design, position, index + 1) == line + 1
      and line < worked.size
      and identical(worked[line], design.rows[index])
  } else {
    printed.lines_above(design, position, index + 1) == line
  }

  prove identical(
    design.rows,
    design.rows[..index] + [design.rows[index]] + design.rows[index + 1..],
  )
}

proof fn parts_stay_short(parts: [Part], position: Size) {
  spec own = parts.flat_map(part => printed.part_for(part, position))
  spec steps = parts.sum(part => part.steps.size)

  require every part in parts { part.steps.size > 0 }

  claim own.size <= steps and every part in own { part.runs.size <= steps }

  if parts.size > 0 { parts_stay_short(parts[..parts.size - 1], position) }
}

// The limit on a row's length holds for each size's lines too.
pub proof fn lines_are_short(design: Design, size_id: Int) {
  claim if design.instructions(size_id) is some(own) {
    every line in own.lines { line.is_short() }
  }

  if design.position_of(size_id) is some(position) {
    prove every placed in design.rows {
      if placed.row.line_at(position) is some(line) { line.is_short() }
    } by {
      parts_stay_short(placed.row.parts, position)
    }
  }
}
