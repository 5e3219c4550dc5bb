// What a knitter follows to make one size, and the count of its stitches from row to row.
part proofs/instructions

import ./stitches { Stitch, made_by, taken_by }

pub const max_count = 9_999

pub type Count = Int where 0 <= it <= max_count, "Enter a number from 0 to 9,999."

// One stitch, worked several times running, as in k12.
pub data Run { stitch: Stitch, count: Count }

// As in [k2, p2] 8 times. A run that stands alone is a repeat of itself, once.
pub data Repeat { runs: List<Run>, times: Count }

// A row as one size works it. It has no number, since a row that's added for another size would
// change that.
pub data Line { repeats: List<Repeat>, note: Text = "" }

// An approval is of exactly this value.
pub data Instructions { size_name: Text, cast_on: Count, lines: List<Line> }

// Each stitch that the knitter works, in order, so [k2, p1] twice is k, k, p, k, k, p.
pub spec fn Line.stitches(self) -> [Stitch] { @repeats.flat_map(repeat => repeat.stitches()) }

pub spec fn Repeat.stitches(self) -> [Stitch] {
  @runs.flat_map(run => [run.stitch].repeat(run.count)).repeat(@times)
}

// How many stitches the row works off the needle.
pub fn Line.takes(self) -> Int {
  claim result == taken_by(@stitches())

  proof repeats_add_up(@repeats, stitch => stitch.takes)
  @repeats.sum(repeat => repeat.times * repeat.runs.sum(run => run.count * run.stitch.takes))
}

// How many stitches the row leaves.
pub fn Line.makes(self) -> Int {
  claim result == made_by(@stitches())

  proof repeats_add_up(@repeats, stitch => stitch.makes)
  @repeats.sum(repeat => repeat.times * repeat.runs.sum(run => run.count * run.stitch.makes))
}

// The line at `index` takes `needed` stitches, but there are `available`.
pub data Mistake { index: Size, available: Int, needed: Int }

pub spec fn Instructions.left_before(self, index: Int) -> Int {
  if index == 0 { @cast_on } else { made_by(@lines[index - 1].stitches()) }
}

// The brief's rule, for one line.
pub spec fn Instructions.uses_what_is_left(self, index: Int) -> Bool {
  taken_by(@lines[index].stitches()) == @left_before(index)
}

pub fn Instructions.first_mistake(self) -> Mistake? {
  claim (result is none) == (every i in 0..@lines.size { @uses_what_is_left(i) })
  claim if result is some(mistake) {
    mistake.index < @lines.size
      and not @uses_what_is_left(mistake.index)
      and (every i in 0..mistake.index { @uses_what_is_left(i) })
      and mistake.available == @left_before(mistake.index)
      and mistake.needed == taken_by(@lines[mistake.index].stitches())
  }

  var available: Int = @cast_on
  for index, line in @lines {
    needed = line.takes()
    if needed != available { return Mistake { index, available, needed } }
    available = line.makes()
  }

  none
}

// Whether the size can be approved.
pub fn Instructions.adds_up(self) -> Bool {
  claim result == (@lines.size > 0 and every i in 0..@lines.size { @uses_what_is_left(i) })

  not @lines.is_empty() and @first_mistake() is none
}
