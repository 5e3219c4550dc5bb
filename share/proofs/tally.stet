// How the pattern's rows line up with a size's lines, which leave out the rows that it skips.
part of tally

// How many of the rows above `index` the size works.
spec fn lines_above(design: Design, position: Size, index: Int) -> Int {
  require 0 <= index <= design.rows.size

  design.rows[..index].count(placed => printed.is_worked_by(placed.row, position))
}

spec fn has_stitches_of(instructions: Instructions, design: Design, position: Size) -> Bool {
  require position < design.sizes.size

  worked = printed.rows_for(design, position)
  instructions.cast_on == design.sizes[position].cast_on
    and instructions.lines.size == worked.size
    and every i in 0..worked.size {
      instructions.lines[i].stitches() == printed.row_stitches(worked[i].row, position)
    }
}

proof fn row_has_its_line(design: Design, position: Size, index: Int) {
  spec line = lines_above(design, position, index)
  spec worked = printed.rows_for(design, position)

  require 0 <= index < design.rows.size

  claim if printed.is_worked_by(design.rows[index].row, position) {
    lines_above(design, position, index + 1) == line + 1
      and line < worked.size
      and identical(worked[line], design.rows[index])
  } else {
    lines_above(design, position, index + 1) == line
  }

  prove identical(
    design.rows,
    design.rows[..index] + [design.rows[index]] + design.rows[index + 1..],
  )
}

proof fn counts_line_up(instructions: Instructions, design: Design, position: Size, index: Int) {
  spec line = lines_above(design, position, index)

  require position < design.sizes.size, 0 <= index <= design.rows.size
  require has_stitches_of(instructions, design, position)

  claim line <= instructions.lines.size
  claim instructions.left_before(line) == printed.on_needle(design, position, index)
  claim printed.fits_above(design, position, index)
    == (every i in 0..line { instructions.uses_what_is_left(i) })

  if index > 0 {
    counts_line_up(instructions, design, position, index - 1)
    row_has_its_line(design, position, index - 1)
  }
}

proof fn some_row_fails_first(design: Design, position: Size, index: Int) {
  require position < design.sizes.size, 0 <= index <= design.rows.size

  claim printed.fits_above(design, position, index) or any i in 0..index {
    printed.fits_above(design, position, i) and not printed.row_fits(design, position, i)
  }

  if index > 0 { some_row_fails_first(design, position, index - 1) }
}
