// How the pattern's rows line up with a size's lines, which leave out the rows that it skips.
part of tally

proof fn row_has_its_line(design: Design, position: Size, index: Int) {
  spec line = lines_above(design, position, index)
  spec worked = printed.rows_for(design, position)

  require 0 <= index < design.rows.size

  claim if printed.is_worked_by(design.rows[index].row, position) {
    lines_above(design, position, index + 1) == line + 1
      and line < worked.size
      and identical(worked[line], design.rows[index])
  } else {
    lines_above(design, position, index + 1) == line
  }

  prove identical(
    design.rows,
    design.rows[..index] + [design.rows[index]] + design.rows[index + 1..],
  )
}
