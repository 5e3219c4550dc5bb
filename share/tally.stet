// Follows one size's count down a pattern's rows, for showing it.
part proofs/tally

import ./design { Design, GarmentSize }
import ./instructions { Instructions }
import ./notation { stitches }
import ./printed

// What one row does in one size.
pub type Cell =
  | skipped
  | worked(takes: Int, makes: Int)
  | failed(available: Int, needed: Int)
  | not_reached  // An earlier row has failed.

// `cells` has one for each of the pattern's rows.
pub data Tally { size: GarmentSize, cells: List<Cell> }

// Whether `cell` says what this size does at the pattern's row at `index`.
pub spec fn is_right(cell: Cell, design: Design, position: Size, index: Int) -> Bool {
  require position < design.sizes.size, 0 <= index < design.rows.size

  row = design.rows[index].row
  is_worked = printed.is_worked_by(row, position)
  is_reached = printed.fits_above(design, position, index)
  match cell {
    :skipped => not is_worked
    :not_reached => is_worked and not is_reached
    :worked(takes, makes) => is_worked
      and is_reached
      and printed.row_fits(design, position, index)
      and takes == printed.uses(row, position)
      and makes == printed.leaves(row, position)
    :failed(available, needed) => is_reached
      and not printed.row_fits(design, position, index)
      and available == printed.on_needle(design, position, index)
      and needed == printed.uses(row, position)
  }
}

pub fn Tally.new(design: Design, position: Size) -> Tally {
  claim result.size == design.sizes[position] and result.cells.size == design.rows.size
  claim every i in 0..design.rows.size { is_right(result.cells[i], design, position, i) }

  instructions = design.instructions_at(position)
  mistake = instructions.first_mistake()
  var cells = List<Cell>(), index = 0
  for at, placed in design.rows {
    invariant cells.size == at and index == lines_above(design, position, at)
    invariant every i in 0..at { is_right(cells[i], design, position, i) }

    proof row_has_its_line(design, position, at)
    proof counts_line_up(instructions, design, position, at)
    if not placed.row.is_worked[position] {
      cells.push(:skipped)
      continue
    }

    line = instructions.lines[index]
    cells.push(match mistake {
      some(first) if index == first.index => :failed(first.available, first.needed)
      some(first) if index > first.index => :not_reached
      else => :worked(line.takes(), line.makes())
    })

    index += 1
  }

  Tally { size: design.sizes[position], cells }
}

pub fn for_each_size(design: Design) -> List<Tally> {
  claim result.size == design.sizes.size
  claim every position in 0..result.size { result[position] == Tally(design, position) }

  List.filled_by(design.sizes.size, position => Tally(design, position))
}

// The cast-on, and then what each row leaves, for as far as the count can be followed.
pub fn Tally.counts(self) -> List<Int> {
  var counts: List<Int> = [@size.cast_on]
  for cell in @cells {
    if cell is :worked(_, makes) { counts.push(makes) }
  }

  counts
}

// Rows are numbered from 1. `previous` is the last one that the size worked, if any.
pub data Failure { number: Int, previous: Int?, available: Int, needed: Int }

pub fn Tally.failure(self) -> Failure? {
  claim (result is none) == (every cell in @cells { cell is not :failed(_, _) })
  claim if result is some(failure) {
    at = failure.number - 1
    0 <= at < @cells.size
      and @cells[at] == :failed(failure.available, failure.needed)
      and (every i in 0..at { @cells[i] is not :failed(_, _) })
      and (every i in (failure.previous else 0)..at { @cells[i] is not :worked(_, _) })
      and (if failure.previous is some(number) {
        1 <= number <= at and @cells[number - 1] is :worked(_, _)
      })
  }

  var previous: Int? = none
  for index, cell in @cells {
    if cell is :worked(_, _) { previous = index + 1 }
    if cell is :failed(available, needed) {
      return Failure { number: index + 1, previous, available, needed }
    }
  }

  none
}

// Whether `failure` names the first of the pattern's rows that fails in this size, its two counts,
// and the last row above it that the size works.
pub spec fn is_first_failure(failure: Failure, design: Design, position: Size) -> Bool {
  require position < design.sizes.size

  (at, previous) = (failure.number - 1, failure.previous else 0)
  0 <= previous <= at < design.rows.size
    and printed.fits_above(design, position, at)
    and not printed.row_fits(design, position, at)
    and failure.available == printed.on_needle(design, position, at)
    and failure.needed == printed.uses(design.rows[at].row, position)
    and (every i in previous..at { not printed.is_worked_by(design.rows[i].row, position) })
    and (failure.previous is none
      or (previous > 0 and printed.is_worked_by(design.rows[previous - 1].row, position)))
}

// The row that the page points to is the first that fails, and it points to none if they all fit.
pub proof fn points_to_first_failure(design: Design, position: Size) {
  require position < design.sizes.size

  claim if Tally(design, position) returns tally {
    if tally.failure() returns found {
      match found {
        some(failure) => is_first_failure(failure, design, position)
        none => printed.fits_above(design, position, design.rows.size)
      }
    }
  }

  some_row_fails_first(design, position, design.rows.size)
}

// The server approves by the size's own lines, and that comes to the same as the pattern's rows.
pub proof fn approvable_if_every_row_fits(design: Design, position: Size) {
  require position < design.sizes.size

  claim if design.instructions_at(position) returns instructions {
    if instructions.adds_up() returns adds_up {
      adds_up
        == (printed.rows_for(design, position).size > 0
          and printed.fits_above(design, position, design.rows.size))
    }
  }

  if design.instructions_at(position) returns instructions {
    counts_line_up(instructions, design, position, design.rows.size)
  }
}

pub fn Failure.sentence(self) -> Text {
  source: Text = if @previous is some(number) { "row {number}" } else { "the cast-on" }
  "Row {@number} uses {stitches(@needed)}, but {source} leaves {@available.with_commas()}."
}

// How far a row is from using what's on the needle.
pub fn shortfall(available: Int, needed: Int) -> Text {
  gap = (available - needed).abs().with_commas()
  if needed > available { "{gap} short" } else { "{gap} left over" }
}

// What a row at `index` would have to use: whatever the size's last row above it leaves.
pub fn available_at(design: Design, index: Size, position: Size) -> Int {
  require index <= design.rows.size and position < design.sizes.size

  claim result == printed.on_needle(design, position, index)

  for above in reverse 0..index {
    if design.rows[above].row.line_at(position) is some(line) { return line.makes() }
  }

  design.sizes[position].cast_on
}
