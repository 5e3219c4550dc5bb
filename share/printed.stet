// What a pattern asks of one size, in words that only claims use. design.stet is proved to agree
// with these, so don't have either call the other's functions.
import ./design { Design, Part, PlacedRepeat, PlacedRow, Row, Step }
import ./instructions { Count, Line, LinePart, LineRepeat, Run }
import ./stitches { Stitch, taken_by }
import ./working

pub spec fn count_for(step: Step, position: Size) -> Count { step.counts.get(position) else 0 }

// A part with no brackets is worked once.
pub spec fn times_for(part: Part, position: Size) -> Count {
  times = part.times else return 1
  times.get(position) else 0
}

// Gives none unless the part is open.
pub spec fn until_for(part: Part, position: Size) -> Count? { number_for(part.until, position) }

pub spec fn number_for(numbers: List<Count>?, position: Size) -> Count? {
  each_size = try numbers
  some(each_size.get(position) else 0)
}

pub spec fn is_worked_by(row: Row, position: Size) -> Bool { row.is_worked.get(position) == true }

pub spec fn rows_for(design: Design, position: Size) -> [PlacedRow] {
  opaque

  design.rows.filter(placed => is_worked_by(placed.row, position))
}

// How many of the rows above `index` the size works.
pub spec fn lines_above(design: Design, position: Size, index: Int) -> Int {
  require 0 <= index <= design.rows.size

  design.rows[..index].count(placed => is_worked_by(placed.row, position))
}

// ## What's knitted

// Each stitch that a knitter of this size works, going straight from the pattern for all sizes.
pub spec fn row_stitches(parts: [Part], position: Size, available: Int) -> [Stitch] {
  last = parts.last() else return []
  before = row_stitches(parts[..parts.size - 1], position, available)
  before + part_stitches(last, position, available - taken_by(before))
}

pub spec fn part_stitches(part: Part, position: Size, remaining: Int) -> [Stitch] {
  once = part.steps.flat_map(step => [step.stitch].repeat(count_for(step, position)))
  until = until_for(part, position) else return once.repeat(times_for(part, position))
  if taken_by(once) <= 0 or remaining < until { return [] }
  once.repeat((remaining - until) / taken_by(once))
}

// Whether `line` has the knitter work just this row's stitches, whatever is on the needle.
pub spec fn has_stitches_of(line: Line, row: Row, position: Size) -> Bool {
  opaque

  every available: Int {
    working.knitted(line.parts, available) == row_stitches(row.parts, position, available)
  }
}

// ## What's printed

pub spec fn runs_for(steps: [Step], position: Size) -> [Run] {
  steps
    .filter(step => count_for(step, position) != 0)
    .map(step => Run { stitch: step.stitch, count: count_for(step, position) })
}

pub spec fn part_for(part: Part, position: Size) -> [LinePart] {
  runs = runs_for(part.steps, position)
  if until_for(part, position) is some(until) { return [LinePart { runs, times: 1, until }] }
  match times_for(part, position) {
    0 => []
    1 => runs.map(run => LinePart { runs: [run], times: 1 })
    times => if runs.size == 0 { [] } else { [LinePart { runs, times }] }
  }
}

pub spec fn row_for(row: Row, position: Size) -> [LinePart] {
  row.parts.flat_map(part => part_for(part, position))
}

// Whether `line` is this row as it's printed for this size alone.
pub spec fn is_line_of(line: Line, row: Row, position: Size) -> Bool {
  opaque

  line.parts == row_for(row, position)
    and line.note == row.note
    and line.stated == number_for(row.stated, position)
}

// An open part stays even if it has no stitches in this size, since that's a mistake.
pub spec fn has_no_zeros(part: LinePart) -> Bool {
  part.times > 0
    and (part.runs.size > 0 or part.until is not none)
    and every run in part.runs { run.count > 0 }
}

// A repeat goes by the size's own rows. It's left out if the size skips them all, or if it's worked
// 0 more times and states no count.
pub spec fn repeat_for(design: Design, placed: PlacedRepeat, position: Size) -> LineRepeat? {
  if placed.start > design.rows.size or placed.end > design.rows.size { return none }
  (start, end) =
    (lines_above(design, position, placed.start), lines_above(design, position, placed.end))
  (more, stated) = (more_for(placed, position), number_for(placed.repeat.stated, position))
  if start != end and (more > 0 or stated is not none) {
    LineRepeat { start, end, more, stated, note: placed.repeat.note }
  } else {
    none
  }
}

pub spec fn more_for(placed: PlacedRepeat, position: Size) -> Count {
  placed.repeat.more.get(position) else 0
}

pub spec fn repeats_for(design: Design, position: Size) -> [LineRepeat] {
  opaque

  design.repeats.filter_map(placed => repeat_for(design, placed, position))
}
