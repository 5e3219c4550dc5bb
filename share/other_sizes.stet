// Proves that work on one size leaves the others' instructions alone, so it cancels none of their
// decisions. Nothing calls these.
import ./design { Design, Part, PlacedRepeat, PlacedRow, Row, Step }
import ./printed {
  count_for, is_worked_by, lines_above, more_for, repeat_for, number_for, times_for, until_for,
}

// Whether two parts have the same numbers for a size, which is at `position` in one and at `moved`
// in the other.
pub spec fn parts_agree(part: Part, position: Size, other: Part, moved: Size) -> Bool {
  times_for(part, position) == times_for(other, moved)
    and until_for(part, position) == until_for(other, moved)
    and part.steps.size == other.steps.size
    and every i in 0..part.steps.size {
      part.steps[i].stitch == other.steps[i].stitch
        and count_for(part.steps[i], position) == count_for(other.steps[i], moved)
    }
}

pub spec fn rows_agree(row: Row, position: Size, other: Row, moved: Size) -> Bool {
  is_worked_by(row, position) == is_worked_by(other, moved)
    and row.note == other.note
    and number_for(row.stated, position) == number_for(other.stated, moved)
    and row.parts.size == other.parts.size
    and every i in 0..row.parts.size { parts_agree(row.parts[i], position, other.parts[i], moved) }
}

pub spec fn repeats_agree(
  placed: PlacedRepeat,
  position: Size,
  other: PlacedRepeat,
  moved: Size,
) -> Bool {
  (placed.start, placed.end) == (other.start, other.end)
    and more_for(placed, position) == more_for(other, moved)
    and number_for(placed.repeat.stated, position) == number_for(other.repeat.stated, moved)
    and placed.repeat.note == other.repeat.note
}

pub spec fn designs_agree(design: Design, position: Size, other: Design, moved: Size) -> Bool {
  design.rows.size == other.rows.size
    and (every i in 0..design.rows.size {
      rows_agree(design.rows[i].row, position, other.rows[i].row, moved)
    })
    and design.repeats.size == other.repeats.size
    and every i in 0..design.repeats.size {
      repeats_agree(design.repeats[i], position, other.repeats[i], moved)
    }
}

// So a size keeps its rows when another's numbers change, or another is added, moved or removed.
pub proof fn other_numbers_are_ignored(design: Design, position: Size, other: Design, moved: Size) {
  require designs_agree(design, position, other, moved)

  claim if design.instructions_at(position) returns before {
    if other.instructions_at(moved) returns after {
      after.lines == before.lines and after.line_repeats == before.line_repeats
    }
  }

  same_rows(design.rows, position, other.rows, moved)
  prove every index in 0..=design.rows.size {
    lines_above(design, position, index) == lines_above(other, moved, index)
  } by {
    same_rows(design.rows[..index], position, other.rows[..index], moved)
  }

  same_repeats(design, position, other, moved, design.repeats.size)
}

// Whether `other` is this repeat once a row has been added at `at`, inside it or not.
spec fn makes_room(placed: PlacedRepeat, other: PlacedRepeat, at: Size) -> Bool {
  other.repeat == placed.repeat
    and placed.start == (if other.start > at { other.start - 1 } else { other.start })
    and placed.end == (if other.end > at { other.end - 1 } else { other.end })
}

// `other` has one more row than `design`, at `at`, which this size skips.
pub proof fn skipped_row_is_ignored(design: Design, other: Design, at: Size, position: Size) {
  require other.sizes == design.sizes, at < other.rows.size
  require design.rows == other.rows[..at] + other.rows[at + 1..]
  require not is_worked_by(other.rows[at].row, position)
  require other.repeats.size == design.repeats.size
  require every i in 0..design.repeats.size { makes_room(design.repeats[i], other.repeats[i], at) }

  claim if design.instructions_at(position) returns before {
    if other.instructions_at(position) returns after { after == before }
  }

  prove other.rows == other.rows[..at] + [other.rows[at]] + other.rows[at + 1..]
  prove printed.rows_for(design, position) == printed.rows_for(other, position)
  prove every index in 0..=other.rows.size {
    lines_above(other, position, index)
      == lines_above(design, position, if index > at { index - 1 } else { index })
  } by {
    skipped_row_has_no_line(design, other, at, position, index)
  }

  same_repeats(design, position, other, position, design.repeats.size)
}

// `other` has one more part than `row`, at `at`. It isn't open, and this size works none of it.
pub proof fn unworked_part_is_ignored(row: Row, other: Row, at: Size, position: Size) {
  require row.is_worked == other.is_worked, row.note == other.note, row.stated == other.stated
  require at < other.parts.size, row.parts == other.parts[..at] + other.parts[at + 1..]
  require other.parts[at].until is none
  require times_for(other.parts[at], position) == 0
    or every step in other.parts[at].steps { count_for(step, position) == 0 }

  claim if row.line_at(position) returns before {
    if other.line_at(position) returns after { after == before }
  }

  prove other.parts == other.parts[..at] + [other.parts[at]] + other.parts[at + 1..]
  prove printed.part_for(other.parts[at], position).size == 0
  prove printed.row_for(row, position) == printed.row_for(other, position)
}

// `other` has one more repeat than `design`, at `at`. This size skips all its rows, or else works
// it 0 more times and it states no count.
pub proof fn unworked_repeat_is_ignored(design: Design, other: Design, at: Size, position: Size) {
  require at < other.repeats.size
  require identical(other.sizes, design.sizes), identical(other.rows, design.rows)
  require identical(design.repeats[..], other.repeats[..at] + other.repeats[at + 1..])

  spec added = other.repeats[at]

  require (more_for(added, position) == 0 and added.repeat.stated is none)
    or every placed in other.rows[added.start..added.end] { not is_worked_by(placed.row, position) }

  claim if design.instructions_at(position) returns before {
    if other.instructions_at(position) returns after { after == before }
  }

  prove identical(
    other.rows[..added.end],
    other.rows[..added.start] + other.rows[added.start..added.end],
  )
  prove repeat_for(other, added, position) is none
  prove identical(other.repeats[..], other.repeats[..at] + [added] + other.repeats[at + 1..])
  prove design.repeats.filter_map(it => repeat_for(design, it, position))
    == design.repeats.filter_map(it => repeat_for(other, it, position))
  prove printed.repeats_for(design, position) == printed.repeats_for(other, position)
  prove printed.rows_for(design, position) == printed.rows_for(other, position)
}

proof fn skipped_row_has_no_line(
  design: Design,
  other: Design,
  at: Size,
  position: Size,
  index: Int,
) {
  require at < other.rows.size, 0 <= index <= other.rows.size
  require design.rows == other.rows[..at] + other.rows[at + 1..]
  require not is_worked_by(other.rows[at].row, position)

  claim lines_above(other, position, index)
    == lines_above(design, position, if index > at { index - 1 } else { index })

  if index > 0 {
    skipped_row_has_no_line(design, other, at, position, index - 1)
  }
}

proof fn same_repeats(design: Design, position: Size, other: Design, moved: Size, count: Int) {
  require design.repeats.size == other.repeats.size, 0 <= count <= design.repeats.size
  require every i in 0..count {
    repeat_for(design, design.repeats[i], position) == repeat_for(other, other.repeats[i], moved)
  }

  claim design.repeats[..count].filter_map(placed => repeat_for(design, placed, position))
    == other.repeats[..count].filter_map(placed => repeat_for(other, placed, moved))

  if count > 0 { same_repeats(design, position, other, moved, count - 1) }
}

proof fn same_steps(steps: [Step], position: Size, others: [Step], moved: Size) {
  require steps.size == others.size
  require every i in 0..steps.size {
    steps[i].stitch == others[i].stitch
      and count_for(steps[i], position) == count_for(others[i], moved)
  }

  claim printed.runs_for(steps, position) == printed.runs_for(others, moved)

  if steps.size > 0 {
    same_steps(steps[..steps.size - 1], position, others[..steps.size - 1], moved)
  }
}

proof fn same_parts(parts: [Part], position: Size, others: [Part], moved: Size) {
  require parts.size == others.size
  require every i in 0..parts.size { parts_agree(parts[i], position, others[i], moved) }

  claim parts.flat_map(part => printed.part_for(part, position))
    == others.flat_map(part => printed.part_for(part, moved))

  if parts.size > 0 {
    last = parts.size - 1
    same_parts(parts[..last], position, others[..last], moved)
    same_steps(parts[last].steps, position, others[last].steps, moved)
  }
}

proof fn same_rows(rows: [PlacedRow], position: Size, others: [PlacedRow], moved: Size) {
  spec worked = rows.filter(placed => is_worked_by(placed.row, position))
  spec also_worked = others.filter(placed => is_worked_by(placed.row, moved))

  require rows.size == others.size
  require every i in 0..rows.size { rows_agree(rows[i].row, position, others[i].row, moved) }

  claim worked.size == also_worked.size
  claim every i in 0..worked.size {
    printed.row_for(worked[i].row, position) == printed.row_for(also_worked[i].row, moved)
      and worked[i].row.note == also_worked[i].row.note
      and number_for(worked[i].row.stated, position) == number_for(also_worked[i].row.stated, moved)
  }

  if rows.size > 0 {
    last = rows.size - 1
    same_rows(rows[..last], position, others[..last], moved)
    same_parts(rows[last].row.parts, position, others[last].row.parts, moved)
  }
}
