// What a knitter follows to make one size, and the count of its stitches from row to row.
import ./stitches { Stitch }
import ./working { Fault }

pub const max_count = 9_999

pub type Count = Int where 0 <= it <= max_count, "Enter a number from 0 to 9,999."

// One stitch, worked several times running, as in k12.
pub data Run { stitch: Stitch, count: Count }

// As in [k2, p2] 8 times. A run that stands alone is a repeat of itself, once.
// With `until` it's an open part, which is written once and worked until that many stitches remain.
pub data Repeat { runs: List<Run>, times: Count, until: Count? = none }

// A row as one size works it. It has no number, since a row that's added for another size would
// change that. `stated` is how many stitches the pattern says that it leaves.
pub data Line { repeats: List<Repeat>, note: Text = "", stated: Count? = none }

// An approval is of exactly this value.
pub data Instructions { size_name: Text, cast_on: Count, lines: List<Line> }

pub fn Line.is_open(self) -> Bool { @repeats.any(repeat => repeat.until is not none) }

// ## The rules

// What's on the needle when the knitter comes to the line at `at`.
pub spec fn Instructions.left_before(self, at: Int) -> Int {
  if at <= 0 or at > @lines.size { return @cast_on }
  working.leaves(@lines[at - 1].repeats, @left_before(at - 1))
}

pub spec fn Instructions.goes_right(self, at: Int) -> Bool {
  working.can_be_worked(@lines[at], @left_before(at))
    and if @lines[at].stated is some(stated) { stated == @left_before(at + 1) }
}

pub spec fn Instructions.has_fault(self, at: Int, fault: Fault) -> Bool {
  not @goes_right(at) and match fault {
    :misstated(makes, stated) => working.can_be_worked(@lines[at], @left_before(at))
      and makes == @left_before(at + 1)
      and @lines[at].stated == stated
    else => working.is_first_fault(fault, @lines[at], @left_before(at))
  }
}

pub spec fn Instructions.reaches(self, at: Int) -> Bool {
  every earlier in 0..at { @goes_right(earlier) }
}

// ## The count

// `counts` has the cast-on, and then what's left after each line. It stops at the first that fails.
pub data Knitting { counts: List<Int>, fault: Fault? }

pub fn Instructions.knit(self) -> Knitting {
  spec done = result.counts.size - 1
  claim 0 <= done <= @lines.size and @reaches(done)
  claim every at in 0..=done { result.counts[at] == @left_before(at) }
  claim match result.fault {
    some(fault) => done < @lines.size and @has_fault(done, fault)
    none => done == @lines.size
  }

  var counts: List<Int> = [@cast_on]
  for at, line in @lines {
    match working.work(line, counts[at]).checked(line.stated) {
      :leaves(count) => counts.push(count)
      :failed(fault) => return Knitting { counts, fault }
    }
  }

  Knitting { counts, fault: none }
}

// Whether the size can be approved.
pub fn Instructions.adds_up(self) -> Bool {
  claim result == (@lines.size > 0 and @reaches(@lines.size))

  not @lines.is_empty() and @knit().fault is none
}

// What the last row leaves, even if there's a mistake above it. Returns none if that depends on an
// open row that can't be worked.
pub fn Instructions.carried_to_end(self) -> Int? {
  var count: Int? = @cast_on
  for line in @lines { count = working.carry(line, count) }
  count
}
