// Works one row of one size, from the stitches that are on the needle.
part proofs/working

import ./design { max_steps }
import ./instructions { Count, Line, LinePart, Run, max_count }
import ./stitches { Stitch, made_by, taken_by }

// Why a size fails.
pub type Fault =
  | stuck(part: LinePart, remaining: Int)  // This open part can't stop where it should.
  | miscounted(needed: Int)
  | too_many(makes: Int)
  | misstated(makes: Int, stated: Int)

pub type Outcome = leaves(Int) | failed(Fault)

// ## The rules, a stitch at a time

pub spec fn once(part: LinePart) -> [Stitch] {
  part.runs.flat_map(run => [run.stitch].repeat(run.count))
}

// An open part is worked as often as it can be, without going past where it should stop.
pub spec fn times_worked(part: LinePart, remaining: Int) -> Int {
  claim result >= 0

  until = part.until else return part.times
  each_time = taken_by(once(part))
  if each_time > 0 and remaining >= until { (remaining - until) / each_time } else { 0 }
}

// Each stitch that the knitter works, in order, so [k2, p1] twice is k, k, p, k, k, p.
pub spec fn knitted(parts: [LinePart], available: Int) -> [Stitch] {
  last = parts.last() else return []
  before = knitted(parts[..parts.size - 1], available)
  before + once(last).repeat(times_worked(last, available - taken_by(before)))
}

pub spec fn uses(parts: [LinePart], available: Int) -> Int { taken_by(knitted(parts, available)) }
pub spec fn leaves(parts: [LinePart], available: Int) -> Int { made_by(knitted(parts, available)) }

// Whether the part at `index`, if it's open, uses a stitch and ends with just its number remaining.
pub spec fn stops_right(parts: [LinePart], available: Int, index: Int) -> Bool {
  require 0 <= index < parts.size

  until = parts[index].until else return true
  taken_by(once(parts[index])) > 0 and available - uses(parts[..index + 1], available) == until
}

pub spec fn all_stop_right(parts: [LinePart], available: Int) -> Bool {
  every i in 0..parts.size { stops_right(parts, available, i) }
}

pub spec fn is_first_stuck(parts: [LinePart], available: Int, index: Int) -> Bool {
  0 <= index < parts.size
    and not stops_right(parts, available, index)
    and every i in 0..index { stops_right(parts, available, i) }
}

pub spec fn can_be_worked(line: Line, available: Int) -> Bool {
  opaque

  all_stop_right(line.parts, available)
    and uses(line.parts, available) == available
    and (not line.is_open() or leaves(line.parts, available) <= 9_999)
}

// Whether `fault` is the first thing that goes wrong in working the row, with the right numbers.
pub spec fn is_first_fault(fault: Fault, line: Line, available: Int) -> Bool {
  opaque

  parts = line.parts
  match fault {
    :stuck(part, remaining) => any i in 0..parts.size {
      is_first_stuck(parts, available, i)
        and part == parts[i]
        and remaining == available - uses(parts[..i], available)
    }
    :miscounted(needed) =>
      all_stop_right(parts, available) and needed == uses(parts, available) and needed != available
    :too_many(makes) => all_stop_right(parts, available)
      and uses(parts, available) == available
      and makes == leaves(parts, available)
      and makes > 9_999
    :misstated(_, _) => false
  }
}

// ## The same, by multiplying

// Upper bounds on what a part works in one time through and in all, and on what a row leaves.
const most_each_time = max_steps * max_count * 2
const most_in_part = most_each_time * max_count
pub const most_left = most_in_part * max_steps

// How many stitches one time through the part works off the needle.
pub fn takes_each_time(part: LinePart) -> Int {
  claim result == taken_by(once(part)) and result >= 0
  claim result <= part.runs.size * max_count * 2

  proof runs_add_up(part.runs, stitch => stitch.takes)
  part.runs.sum(run => run.count * run.stitch.takes)
}

fn makes_each_time(part: LinePart) -> Int {
  claim result == made_by(once(part))
  claim 0 <= result <= part.runs.size * max_count * 2

  proof runs_add_up(part.runs, stitch => stitch.makes)
  part.runs.sum(run => run.count * run.stitch.makes)
}

// What a row takes and makes, and how often it works each open part. If one of those can't stop
// where it should, `stuck_at` is its index, and the rest is about the parts before it.
pub data Attempt { takes: Int, makes: Int, open_times: List<Int>, stuck_at: Size? = none }

pub fn Attempt.new(line: Line, available: Int) -> Attempt {
  require line.is_short(), 0 <= available <= most_left

  claim never panics
  claim result.makes >= 0 and (line.is_open() or result.makes <= most_left)
  claim match result.stuck_at {
    some(index) => is_first_stuck(line.parts, available, index)
      and result.takes == uses(line.parts[..index], available)
    none => all_stop_right(line.parts, available)
      and result.takes == uses(line.parts, available)
      and result.makes == leaves(line.parts, available)
  }

  var takes = 0, makes = 0, open_times = List<Int>()
  for index, part in line.parts {
    invariant takes == uses(line.parts[..index], available)
    invariant makes == leaves(line.parts[..index], available)
    invariant every i in 0..index { stops_right(line.parts, available, i) }
    invariant 0 <= takes <= available + index * most_in_part
    invariant 0 <= makes <= takes * most_each_time + index * most_in_part
    invariant line.is_open() or makes <= index * most_in_part

    proof part_adds_its_stitches(line.parts, available, index)
    each_time = takes_each_time(part)
    var times: Int = part.times
    if part.until is some(until) {
      span = available - takes - until
      if span < 0 or each_time == 0 or span % each_time != 0 {
        return Attempt { takes, makes, open_times, stuck_at: index }
      }

      times = span / each_time
      open_times.push(times)
    }

    takes += times * each_time
    makes += times * makes_each_time(part)
  }

  Attempt { takes, makes, open_times }
}

pub fn work(line: Line, available: Int) -> Outcome {
  require line.is_short(), 0 <= available <= most_left

  claim never panics
  claim if result is :leaves(count) { 0 <= count <= most_left }
  claim match result {
    :leaves(count) => can_be_worked(line, available) and count == leaves(line.parts, available)
    :failed(fault) => not can_be_worked(line, available) and is_first_fault(fault, line, available)
  }

  attempt = Attempt(line, available)
  if attempt.stuck_at is some(index) {
    return :failed(:stuck(line.parts[index], available - attempt.takes))
  }

  if attempt.takes != available { return :failed(:miscounted(attempt.takes)) }

  // Other rows have never had this limit, and some may have been approved.
  if attempt.makes > max_count and line.is_open() { return :failed(:too_many(attempt.makes)) }
  :leaves(attempt.makes)
}

// Holds a row or a repeat to the count that's stated for it, if there is one.
pub fn Outcome.checked(take self, stated: Count?) -> Outcome {
  if self is :leaves(count) and stated is some(said) and said != count {
    return :failed(:misstated(count, said))
  }

  self
}

// A row with no open part is worked the same way whatever is on the needle, so that needn't be
// known.
pub fn attempt_if_known(line: Line, available: Int?) -> Attempt? {
  Attempt(line, if line.is_open() { try available } else { 0 })
}

// What the row leaves for the next, even if it's wrong. An open row has no such count unless it can
// be worked.
pub spec fn carried(line: Line, available: Int?) -> Int? {
  if not line.is_open() { return leaves(line.parts, 0) }
  count = try available
  if can_be_worked(line, count) { leaves(line.parts, count) } else { none }
}

pub fn carry(line: Line, available: Int?) -> Int? {
  claim result == carried(line, available)

  if not line.is_open() { return Attempt(line, 0).makes }
  if work(line, try available) is :leaves(count) { count } else { none }
}
