// What a pattern asks of one size, in words that only claims use. design.stet is proved to agree
// with these, so don't have either call the other's functions.
import ./design { Design, Part, PlacedRow, Row, Step }
import ./instructions { Count, Line, Repeat, Run }
import ./stitches { Stitch }

pub spec fn count_for(step: Step, position: Size) -> Count { step.counts.get(position) else 0 }

// A part with no brackets is worked once.
pub spec fn times_for(part: Part, position: Size) -> Count {
  times = part.times else return 1
  times.get(position) else 0
}

pub spec fn is_worked_by(row: Row, position: Size) -> Bool { row.is_worked.get(position) == true }

pub spec fn rows_for(design: Design, position: Size) -> [PlacedRow] {
  opaque

  design.rows.filter(placed => is_worked_by(placed.row, position))
}

// ## What's knitted

// Each stitch that a knitter of this size works, going straight from the pattern for all sizes.
pub spec fn row_stitches(row: Row, position: Size) -> [Stitch] {
  opaque

  row.parts.flat_map(part => part_stitches(part, position))
}

pub spec fn part_stitches(part: Part, position: Size) -> [Stitch] {
  part.steps
    .flat_map(step => [step.stitch].repeat(count_for(step, position)))
    .repeat(times_for(part, position))
}

// ## What's printed

pub spec fn runs_for(steps: [Step], position: Size) -> [Run] {
  steps
    .filter(step => count_for(step, position) != 0)
    .map(step => Run { stitch: step.stitch, count: count_for(step, position) })
}

pub spec fn part_for(part: Part, position: Size) -> [Repeat] {
  runs = runs_for(part.steps, position)
  match times_for(part, position) {
    0 => []
    1 => runs.map(run => Repeat { runs: [run], times: 1 })
    times => if runs.size == 0 { [] } else { [Repeat { runs, times }] }
  }
}

pub spec fn row_for(row: Row, position: Size) -> [Repeat] {
  row.parts.flat_map(part => part_for(part, position))
}

// Whether `line` is this row as it's printed for this size alone.
pub spec fn is_line_of(line: Line, row: Row, position: Size) -> Bool {
  opaque

  line.repeats == row_for(row, position) and line.note == row.note
}

pub spec fn has_no_zeros(repeat: Repeat) -> Bool {
  repeat.times > 0 and repeat.runs.size > 0 and every run in repeat.runs { run.count > 0 }
}

// ## The count, by the pattern's own rows

pub spec fn uses(row: Row, position: Size) -> Int { stitches.taken_by(row_stitches(row, position)) }

pub spec fn leaves(row: Row, position: Size) -> Int {
  stitches.made_by(row_stitches(row, position))
}

// What's on the needle when this size comes to the row at `index`.
pub spec fn on_needle(design: Design, position: Size, index: Int) -> Int {
  require position < design.sizes.size, 0 <= index <= design.rows.size

  if index == 0 { return design.sizes[position].cast_on }
  above = design.rows[index - 1].row
  if is_worked_by(above, position) {
    leaves(above, position)
  } else {
    on_needle(design, position, index - 1)
  }
}

// Whether the size skips the row at `index`, or else uses exactly the stitches that are left.
pub spec fn row_fits(design: Design, position: Size, index: Int) -> Bool {
  require position < design.sizes.size, 0 <= index < design.rows.size

  row = design.rows[index].row
  not is_worked_by(row, position) or uses(row, position) == on_needle(design, position, index)
}

pub spec fn fits_above(design: Design, position: Size, index: Int) -> Bool {
  require position < design.sizes.size, 0 <= index <= design.rows.size

  every above in 0..index { row_fits(design, position, above) }
}
