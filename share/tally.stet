// Follows one size's count down a pattern's rows, for showing it.
import ./design { Design, GarmentSize, rows_worked, worked_among }
import ./failures { Failure, Place }
import ./instructions { Instructions, Knitting, Turn }
import ./printed { lines_above }
import ./working { Fault }

// What one row, or the end of one repeat, does in one size.
pub type Cell =
  | skipped
  | worked(takes: Int, makes: Int)
  | failed(available: Int, fault: Fault)
  | not_reached  // An earlier row has failed.

pub data Tally {
  size: GarmentSize,
  cells: List<Cell>,  // One for each of the pattern's rows, about the first time that it's worked.
  repeat_cells: List<Cell>,  // One for each of its repeats, about the end of the last time.
  counts: List<Int>,  // The cast-on, and what each row leaves each time, up to any failure.
  failure: Failure?,
  rows_in_all: Int,
}

// Whether `cell` says what happens in the turn at `at`.
spec fn tells_of(cell: Cell, instructions: Instructions, at: Int) -> Bool {
  match cell {
    :skipped => false
    :not_reached => not instructions.reaches(at)
    :worked(takes, makes) => instructions.reaches(at + 1)
      and takes == instructions.left_before(at)
      and makes == instructions.left_before(at + 1)
    :failed(available, fault) => instructions.reaches(at)
      and instructions.has_fault(at, fault)
      and available == instructions.left_before(at)
  }
}

spec fn is_cell_of(cell: Cell, own: Instructions, turn: Turn) -> Bool {
  opaque

  any at in 0..own.knitted_out().size { own.knitted_out()[at] == turn and tells_of(cell, own, at) }
}

// Whether `place` names this turn by the pattern's own row numbers.
spec fn names(place: Place, turn: Turn, design: Design, position: Size) -> Bool {
  match (place, turn) {
    (:row(number, shown_time), :line(index, time)) => 1 <= number <= design.rows.size
      and printed.is_worked_by(design.rows[number - 1].row, position)
      and lines_above(design, position, number - 1) == index
      and (shown_time else 1) == time
    (:repeat(placed), :repeat_end(repeat)) =>
      design.repeats.has(placed) and printed.repeat_for(design, placed, position) == repeat
    else => false
  }
}

// Whether `failure` is the first that a knitter meets, with its counts and the turn before it.
spec fn is_first_failure(
  failure: Failure,
  own: Instructions,
  design: Design,
  position: Size,
) -> Bool {
  turns = own.knitted_out()
  any at in 0..turns.size {
    tells_of(:failed(failure.available, failure.fault), own, at)
      and names(failure.place, turns[at], design, position)
      and if failure.previous is some(place) {
        at > 0 and names(place, turns[at - 1], design, position)
      } else {
        at == 0
      }
  }
}

pub fn Tally.new(design: Design, position: Size) -> Tally {
  spec own = design.instructions_at(position)
  claim result.size == design.sizes[position] and result.cells.size == design.rows.size
  claim every i in 0..design.rows.size {
    if printed.is_worked_by(design.rows[i].row, position) {
      is_cell_of(result.cells[i], own, :line(lines_above(design, position, i), 1))
    } else {
      result.cells[i] is :skipped
    }
  }

  claim result.repeat_cells.size == design.repeats.size
  claim every i in 0..design.repeats.size {
    if printed.repeat_for(design, design.repeats[i], position) is some(repeat) {
      is_cell_of(result.repeat_cells[i], own, :repeat_end(repeat))
    }
  }

  // The page shows the first failure, and shows none just if the server finds none.
  claim (result.failure is none) == own.reaches_the_end()
  claim if result.failure is some(failure) { is_first_failure(failure, own, design, position) }

  instructions = design.instructions_at(position)
  (turns, knitting) = (instructions.turns(), instructions.knit())
  cells = List.filled_by(design.rows.size, index => {
    if not design.rows[index].row.is_worked[position] { return Cell.skipped }
    cell_of(:line(worked_among(design.rows[..index], position), 1), turns, knitting)
  })

  repeat_cells = design.repeats.map(placed => match design.repeat_at(placed, position) {
    some(repeat) => cell_of(:repeat_end(repeat), turns, knitting)
    none => after_once(cells[placed.start..placed.end])
  })

  Tally {
    size: design.sizes[position],
    cells,
    repeat_cells,
    counts: row_counts(turns, knitting),
    failure: failure_in(turns, knitting, design, position),
    rows_in_all: rows_worked(design.rows, design.repeats, design.sizes.size)[position],
  }
}

fn cell_of(turn: Turn, turns: [Turn], knitting: Knitting) -> Cell {
  at = turns.find(turn) else panic("each line and each repeat has its turn")
  available = knitting.counts.get(at) else return :not_reached
  if knitting.counts.get(at + 1) is some(left) { return :worked(available, left) }
  :failed(available, knitting.fault else panic("the counts only stop at a fault"))
}

// The cell for a repeat that asks nothing of this size, from those of its rows.
fn after_once(cells: [Cell]) -> Cell {
  last = cells.last_where(cell => cell is not :skipped) else return :skipped
  if last is :worked(_, left) { :worked(left, left) } else { :not_reached }
}

// Leaves out the counts at the ends of repeats, where no row is worked.
fn row_counts(turns: [Turn], knitting: Knitting) -> List<Int> {
  var counts = List<Int>()
  for at, count in knitting.counts {
    if at == 0 or turns[at - 1] is :line(_, _) { counts.push(count) }
  }

  counts
}

fn failure_in(turns: [Turn], knitting: Knitting, design: Design, position: Size) -> Failure? {
  fault = try knitting.fault
  at = knitting.counts.size - 1
  Failure {
    place: place_of(turns, at, design, position),
    previous: if at > 0 { place_of(turns, at - 1, design, position) } else { none },
    available: knitting.counts[at],
    fault,
  }
}

fn place_of(turns: [Turn], at: Size, design: Design, position: Size) -> Place {
  match turns[at] {
    :line(index, time) => {
      is_repeated = time != 1 or turns.has(:line(index, 2))
      :row(design.row_numbers(position)[index], if is_repeated { time } else { none })
    }
    :repeat_end(repeat) => :repeat(
      design.repeats.first_where(placed => design.repeat_at(placed, position) == repeat)
        else panic("each of a size's repeats is one of the pattern's")
    )
  }
}

pub fn for_each_size(design: Design) -> List<Tally> {
  claim result.size == design.sizes.size
  claim every position in 0..result.size { result[position] == Tally(design, position) }

  List.filled_by(design.sizes.size, position => Tally(design, position))
}

// Which time the row with this number fails, if that's the size's failure and isn't the first time.
pub fn Tally.later_failure_of(self, number: Int) -> Int? {
  some(:row(failed, some(time))) = @failure?.place else return none
  if failed == number and time > 1 { time } else { none }
}

// What was on the needle, if the count got this far.
pub fn Cell.available(self) -> Int? {
  match self {
    :worked(available, _) | :failed(available, _) => available
    :skipped | :not_reached => none
  }
}

// What a row at `index` would have to use in each size: whatever the rows above it leave.
pub fn available_at(design: Design, index: Size) -> List<Int?> {
  require index <= design.rows.size

  claim result.size == design.sizes.size
  claim every position in 0..result.size {
    own = design.above(index).instructions_at(position)
    result[position] == own.carried_to(own.knitted_out().size)
  }

  above = design.above(index)
  List.filled_by(design.sizes.size, position => above.instructions_at(position).carried_to_end())
}
