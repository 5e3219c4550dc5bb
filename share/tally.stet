// Follows one size's count down a pattern's rows, for showing it.
import ./design { Design, GarmentSize }
import ./notation { stitches }

// What one row does in one size.
pub type Cell =
  | skipped
  | worked(takes: Int, makes: Int)
  | failed(available: Int, needed: Int)
  | not_reached  // An earlier row has failed.

// `cells` has one for each of the pattern's rows.
pub data Tally { size: GarmentSize, cells: List<Cell> }

pub fn Tally.new(design: Design, position: Size) -> Tally {
  instructions = design.instructions_at(position)
  mistake = instructions.first_mistake()
  var cells = List<Cell>(), index = 0
  for placed in design.rows {
    if not placed.row.is_worked[position] {
      cells.push(:skipped)
      continue
    }

    line = instructions.lines[index]
    cells.push(match mistake {
      some(first) if index == first.index => :failed(first.available, first.needed)
      some(first) if index > first.index => :not_reached
      else => :worked(line.takes(), line.makes())
    })

    index += 1
  }

  Tally { size: design.sizes[position], cells }
}

pub fn for_each_size(design: Design) -> List<Tally> {
  List.filled_by(design.sizes.size, position => Tally(design, position))
}

// The cast-on, and then what each row leaves, for as far as the count can be followed.
pub fn Tally.counts(self) -> List<Int> {
  var counts: List<Int> = [@size.cast_on]
  for cell in @cells {
    if cell is :worked(_, makes) { counts.push(makes) }
  }

  counts
}

// Rows are numbered from 1. `previous` is the last one that the size worked, if any.
pub data Failure { number: Int, previous: Int?, available: Int, needed: Int }

pub fn Tally.failure(self) -> Failure? {
  var previous: Int? = none
  for index, cell in @cells {
    if cell is :worked(_, _) { previous = index + 1 }
    if cell is :failed(available, needed) {
      return Failure { number: index + 1, previous, available, needed }
    }
  }

  none
}

pub fn Failure.sentence(self) -> Text {
  source: Text = if @previous is some(number) { "row {number}" } else { "the cast-on" }
  "Row {@number} uses {stitches(@needed)}, but {source} leaves {@available.with_commas()}."
}

// How far a row is from using what's on the needle.
pub fn shortfall(available: Int, needed: Int) -> Text {
  gap = (available - needed).abs().with_commas()
  if needed > available { "{gap} short" } else { "{gap} left over" }
}

// What a row at `index` would have to use: whatever the size's last row above it leaves.
pub fn available_at(design: Design, index: Size, position: Size) -> Int {
  for above in reverse 0..index {
    if design.rows[above].row.line_at(position) is some(line) { return line.makes() }
  }

  design.sizes[position].cast_on
}
