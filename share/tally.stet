// Follows one size's count down a pattern's rows, for showing it.
part proofs/tally

import ./design { Design, GarmentSize }
import ./failures { Failure }
import ./instructions { Instructions, Knitting }
import ./printed { lines_above }
import ./working { Fault }

// What one row does in one size.
pub type Cell =
  | skipped
  | worked(takes: Int, makes: Int)
  | failed(available: Int, fault: Fault)
  | not_reached  // An earlier row has failed.

pub data Tally {
  size: GarmentSize,
  cells: List<Cell>,  // One for each of the pattern's rows.
  counts: List<Int>,  // The cast-on, and what each row leaves, as far as the count can be followed.
  failure: Failure?,
}

// Whether `cell` says what happens at the line at `at`.
spec fn tells_of(cell: Cell, instructions: Instructions, at: Int) -> Bool {
  match cell {
    :skipped => false
    :not_reached => not instructions.reaches(at)
    :worked(takes, makes) => instructions.reaches(at + 1)
      and takes == instructions.left_before(at)
      and makes == instructions.left_before(at + 1)
    :failed(available, fault) => instructions.reaches(at)
      and instructions.has_fault(at, fault)
      and available == instructions.left_before(at)
  }
}

// Whether the size's line at `at` is the pattern's row with this number.
spec fn is_numbered(at: Int, number: Int, design: Design, position: Size) -> Bool {
  1 <= number <= design.rows.size
    and printed.is_worked_by(design.rows[number - 1].row, position)
    and lines_above(design, position, number - 1) == at
}

pub fn Tally.new(design: Design, position: Size) -> Tally {
  spec own = design.instructions_at(position)
  claim result.size == design.sizes[position] and result.cells.size == design.rows.size
  claim every i in 0..design.rows.size {
    if printed.is_worked_by(design.rows[i].row, position) {
      tells_of(result.cells[i], own, lines_above(design, position, i))
    } else {
      result.cells[i] is :skipped
    }
  }

  // The page points to the first row that fails, and to none just if the server finds none.
  claim match result.failure {
    none => own.reaches(own.lines.size)
    some(failure) => any at in 0..own.lines.size {
      tells_of(:failed(failure.available, failure.fault), own, at)
        and is_numbered(at, failure.number, design, position)
        and if failure.previous is some(number) {
          is_numbered(at - 1, number, design, position)
        } else {
          at == 0
        }
    }
  }

  knitting = design.instructions_at(position).knit()
  var cells = List<Cell>(), numbers = List<Int>()
  for index, placed in design.rows {
    proof row_has_its_line(design, position, index)
    if placed.row.is_worked[position] {
      cells.push(cell_at(knitting, numbers.size))
      numbers.push(index + 1)
    } else {
      cells.push(:skipped)
    }
  }

  done = knitting.counts.size - 1
  failure = knitting.fault.map(fault => Failure {
    number: numbers[done],
    previous: if done > 0 { numbers[done - 1] } else { none },
    available: knitting.counts[done],
    fault,
  })

  Tally { size: design.sizes[position], cells, counts: knitting.counts, failure }
}

fn cell_at(knitting: Knitting, at: Size) -> Cell {
  available = knitting.counts.get(at) else return :not_reached
  if knitting.counts.get(at + 1) is some(left) { return :worked(available, left) }
  :failed(available, knitting.fault else panic("the counts only stop at a fault"))
}

pub fn for_each_size(design: Design) -> List<Tally> {
  claim result.size == design.sizes.size
  claim every position in 0..result.size { result[position] == Tally(design, position) }

  List.filled_by(design.sizes.size, position => Tally(design, position))
}

// What was on the needle, if the count got this far.
pub fn Cell.available(self) -> Int? {
  match self {
    :worked(available, _) | :failed(available, _) => available
    :skipped | :not_reached => none
  }
}

// What a row at `index` would have to use in each size: whatever the rows above it leave.
pub fn available_at(design: Design, index: Size) -> List<Int?> {
  require index <= design.rows.size

  above = design.above(index)
  List.filled_by(design.sizes.size, position => above.instructions_at(position).carried_to_end())
}
