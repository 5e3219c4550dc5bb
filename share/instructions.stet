// What a knitter follows to make one size, and the count of its stitches from row to row.
//
// Its types have counterparts in design.stet, which hold a number for every size.
//
//                         | For all sizes | For one size
//     A row               | Row           | Line
//     A part of a row     | Part          | LinePart
//     Stitches in a part  | Step          | Run
//     A repeat of rows    | RowRepeat     | LineRepeat
import bytes { Bytes }
import json { Json }
import ./design { max_steps }
import ./stitches { Stitch }
import ./working { Fault, Outcome, most_left }

pub const max_count = 9_999

pub type Count = Int where 0 <= it <= max_count, "Enter a number from 0 to 9,999."

// One stitch, worked several times running, as in k12.
pub data Run { stitch: Stitch, count: Count }

// As in [k2, p2] 8 times. A run that stands alone, such as k2, is a part that's worked once.
// With `until` it's an open part, which is written once and worked until that many stitches remain.
pub data LinePart { runs: List<Run>, times: Count, until: Count? = none }

// A row as one size works it. It has no number, since a row that's added for another size would
// change that. `stated` is how many stitches the pattern says that it leaves.
pub data Line { parts: List<LinePart>, note: Text = "", stated: Count? = none }

// Earlier releases saved and sent a line's parts under this name.
pub Line is Bytes { parts as "repeats" }
pub Line is Json { parts as "repeats" }

// The lines from `start` up to `end` are worked `more` times after the first.
pub data LineRepeat { start: Size, end: Size, more: Count, stated: Count? = none, note: Text = "" }

// An approval is of exactly this value.
pub data Instructions {
  size_name: Text,
  cast_on: Count,
  lines: List<Line>,
  line_repeats: List<LineRepeat> = [],
}

pub fn Line.is_open(self) -> Bool { @parts.any(part => part.until is not none) }

// This is true of each line that comes from a pattern's row, and keeps its sums from overflowing.
pub fn Line.is_short(self) -> Bool {
  @parts.size <= max_steps and @parts.all(part => part.runs.size <= max_steps)
}

// What the knitter does next: works a line for the 1st, 2nd or a later time, or ends a repeat.
pub type Turn = line(index: Int, time: Int) | repeat_end(LineRepeat)

// ## The rules

// Every turn, in order.
pub spec fn Instructions.knitted_out(self) -> [Turn] {
  opaque

  range_list(0, @lines.size).flat_map(index => @turns_from(index))
}

// The first time through the line at `index`, and then the rest of any repeat that ends there.
spec fn Instructions.turns_from(self, index: Int) -> [Turn] {
  [Turn.line(index, 1)]
    + @line_repeats.filter(it => it.end == index + 1).flat_map(it => it.knitted_out())
}

// The turns that follow the first time through its lines.
pub spec fn LineRepeat.knitted_out(self) -> [Turn] {
  range_list(2, @more + 2)
      .flat_map(time => range_list(@start, @end).map(index => Turn.line(index, time)))
    + [Turn.repeat_end(self)]
}

// The line that's worked in the turn at `at`, if one is.
pub spec fn Instructions.line_in(self, at: Int) -> Line? {
  some(:line(index, _)) = @knitted_out().get(at) else return none
  @lines.get(index)
}

// A row's stated count is for its first time, and a repeat's is for after its last.
pub spec fn Instructions.stated_after(self, at: Int) -> Count? {
  match @knitted_out().get(at) {
    some(:line(_, 1)) => @line_in(at)?.stated
    some(:repeat_end(repeat)) => repeat.stated
    else => none
  }
}

// What's on the needle when the knitter comes to the turn at `at`.
pub spec fn Instructions.left_before(self, at: Int) -> Int {
  if at <= 0 { return @cast_on }
  before = @left_before(at - 1)
  if @line_in(at - 1) is some(line) { working.leaves(line.parts, before) } else { before }
}

pub spec fn Instructions.uses_what_is_left(self, at: Int) -> Bool {
  if @line_in(at) is some(line) { working.can_be_worked(line, @left_before(at)) }
}

pub spec fn Instructions.goes_right(self, at: Int) -> Bool {
  @uses_what_is_left(at) and if @stated_after(at) is some(stated) { stated == @left_before(at + 1) }
}

pub spec fn Instructions.has_fault(self, at: Int, fault: Fault) -> Bool {
  not @goes_right(at) and match fault {
    :misstated(makes, stated) =>
      @uses_what_is_left(at) and makes == @left_before(at + 1) and @stated_after(at) == stated
    else => @line_in(at) is some(line) and working.is_first_fault(fault, line, @left_before(at))
  }
}

pub spec fn Instructions.reaches(self, at: Int) -> Bool {
  every earlier in 0..at { @goes_right(earlier) }
}

pub spec fn Instructions.reaches_the_end(self) -> Bool {
  opaque

  @reaches(@knitted_out().size)
}

// Like `left_before`, but it goes on past a mistake wherever there's a count to go on from.
pub spec fn Instructions.carried_to(self, at: Int) -> Int? {
  if at <= 0 { return @cast_on }
  before = @carried_to(at - 1)
  if @line_in(at - 1) is some(line) { working.carried(line, before) } else { before }
}

// ## The count

pub fn Instructions.turns(self) -> List<Turn> {
  claim result == @knitted_out()
  claim every turn in result {
    if turn is :line(index, _) { 0 <= index < @lines.size }
  }

  var turns = List<Turn>()
  for index in 0..@lines.size {
    invariant turns == range_list(0, index).flat_map(done => @turns_from(done))

    turns.push(:line(index, 1))
    turns.append(@line_repeats.filter(it => it.end == index + 1).flat_map(it => it.turns()))
  }

  turns
}

fn LineRepeat.turns(self) -> List<Turn> {
  claim result == @knitted_out()
  claim every turn in result {
    if turn is :line(index, _) { 0 <= index < @end }
  }

  var turns = List<Turn>()
  for time in 2..@more + 2 {
    for index in @start..@end { turns.push(:line(index, time)) }
  }

  turns.push(:repeat_end(self))
  turns
}

// `counts` has the cast-on, and then what's left after each turn. It stops at the first that fails.
pub data Knitting { counts: List<Int>, fault: Fault? }

pub spec fn Instructions.comes_to(self, knitting: Knitting) -> Bool {
  done = knitting.counts.size - 1
  0 <= done
    and @reaches(done)
    and (every at in 0..=done { knitting.counts[at] == @left_before(at) })
    and match knitting.fault {
      some(fault) => done < @knitted_out().size and @has_fault(done, fault)
      none => done == @knitted_out().size
    }
}

pub fn Instructions.knit(self) -> Knitting {
  require @lines.all(line => line.is_short())

  claim never panics
  claim @comes_to(result)

  var counts: List<Int> = [@cast_on]
  for at, turn in @turns() {
    invariant counts.size == at + 1 and 0 <= counts[at] <= most_left

    outcome = match turn {
      :line(index, 1) => working.work(@lines[index], counts[at]).checked(@lines[index].stated)
      :line(index, _) => working.work(@lines[index], counts[at])
      :repeat_end(repeat) => Outcome.leaves(counts[at]).checked(repeat.stated)
    }

    match outcome {
      :leaves(count) => counts.push(count)
      :failed(fault) => return Knitting { counts, fault }
    }
  }

  Knitting { counts, fault: none }
}

// Whether the size can be approved.
pub fn Instructions.adds_up(self) -> Bool {
  claim result == (@lines.size > 0 and @reaches_the_end())

  not @lines.is_empty() and @knit().fault is none
}

// What the last row leaves, even if there's a mistake above it. Returns none if that depends on an
// open row that can't be worked.
pub fn Instructions.carried_to_end(self) -> Int? {
  claim result == @carried_to(@knitted_out().size)

  var count: Int? = @cast_on
  for turn in @turns() {
    if turn is :line(index, _) { count = working.carry(@lines[index], count) }
  }

  count
}
