// Changes to a pattern's rows and their repeats. The server saves what these return, and the page
// calls them first, to say which approvals that would cancel.
import calls
import ./design {
  Design, PlacedRepeat, PlacedRow, Row, RowRepeat, Sizes, max_rows, max_worked_rows, repeats_fit,
  rows_worked,
}
import ./notation { repeated_rows }
import ./reading { Pasted }

// Rows that go between two of a repeat's rows join it.
pub fn with_rows(design: Design, at: Size, added: [PlacedRow]) -> Design {
  repeats = design.repeats.map(placed => PlacedRepeat {
    ..placed,
    start: if at <= placed.start { placed.start + added.size } else { placed.start },
    end: if at < placed.end { placed.end + added.size } else { placed.end },
  })

  checked(design.sizes, design.rows[..at] + added + design.rows[at..], repeats)
}

pub fn with_row_changed(design: Design, index: Size, row: Row) -> Design {
  var rows = copy design.rows
  rows[index].row = row
  checked(design.sizes, rows, design.repeats)
}

pub fn without_row(design: Design, index: Size) -> Design {
  repeats = design.repeats.map(placed => PlacedRepeat {
    ..placed,
    start: if index < placed.start { placed.start - 1 } else { placed.start },
    end: if index < placed.end { placed.end - 1 } else { placed.end },
  })

  rows = design.rows[..index] + design.rows[index + 1..]
  Design { ..design, rows, repeats: repeats.filter(placed => placed.start < placed.end) }
}

// Whether the row at `index` can go just above the one that's now at `before`, or at the end.
pub fn can_move(design: Design, index: Size, before: Int) -> Bool {
  own = design.repeat_around(index) else return 0 <= before <= design.rows.size
  own.start <= before <= own.end
}

pub fn with_row_moved(design: Design, index: Size, before: Size) -> Design {
  if not can_move(design, index, before) {
    fail calls.invalid("A row can't be moved out of its repeat.")
  }

  if design.repeat_around(index) is not none {
    var rows = copy design.rows
    moved = rows.remove(index)
    rows.insert(if before > index { before - 1 } else { before }, moved)
    return Design { ..design, rows }
  }

  // A row that would land in a repeat goes on past it.
  in_the_way: read PlacedRepeat? =
    design.repeats.first_where(placed => placed.start < before < placed.end)
  at = if before > index {
    (in_the_way?.end else before) - 1
  } else {
    in_the_way?.start else before
  }

  with_rows(without_row(design, index), at, [design.rows[index]])
}

pub fn with_repeats(design: Design, added: [PlacedRepeat]) -> Design {
  if not added.all(placed => placed.start < placed.end <= design.rows.size) {
    fail calls.invalid(
      "A repeat has to run from one of the pattern's rows to the same or a later one."
    )
  }

  checked(design.sizes, design.rows, (design.repeats + added).sorted_by(placed => placed.start))
}

// Adds typed rows and repeats at the end. Their ids begin with `batch_id`.
pub fn with_pasted(design: Design, batch_id: Str, pasted: Pasted) -> Design {
  longer = with_rows(design, design.rows.size, with_ids(batch_id, pasted.rows))
  repeats = pasted.repeats.map(placed => PlacedRepeat { ..placed, id: "{batch_id}-r{placed.end}" })
  with_repeats(longer, repeats)
}

pub fn with_ids(batch_id: Str, rows: [Row]) -> List<PlacedRow> {
  List.filled_by(rows.size, index => PlacedRow { id: "{batch_id}-{index}", row: rows[index] })
}

// A repeat as a form has it. Its rows go by their ids, since their numbers may change meanwhile.
pub data ChosenRepeat { first_id: Text, last_id: Text, repeat: RowRepeat }

pub fn ChosenRepeat.new(design: Design, placed: PlacedRepeat) -> ChosenRepeat {
  ChosenRepeat {
    first_id: design.rows[placed.start].id,
    last_id: design.rows[placed.end - 1].id,
    repeat: placed.repeat,
  }
}

// Adds a repeat, in place of any that has this id.
pub fn with_chosen(design: Design, id: Str, chosen: ChosenRepeat) -> Design {
  (first, last) = (index_of(design.rows, chosen.first_id), index_of(design.rows, chosen.last_id))
  placed = PlacedRepeat { id, start: first, end: last + 1, repeat: chosen.repeat }
  with_repeats(without_repeat(design, id), [placed])
}

pub fn without_repeat(design: Design, id: Str) -> Design {
  Design { ..design, repeats: design.repeats.filter(placed => placed.id != id) }
}

pub fn index_of(rows: [PlacedRow], row_id: Str) -> Size {
  rows.find_where(placed => placed.id == row_id)
    else fail calls.not_found("That row has been deleted.")
}

// Refuses whatever a Design can't be, with the reason.
fn checked(sizes: Sizes, take rows: List<PlacedRow>, take repeats: List<PlacedRepeat>) -> Design {
  if not (rows.all(it => it.row.fits(sizes.size)) and repeats_fit(repeats, rows.size, sizes.size)) {
    fail calls.invalid("Give a number for each of the pattern's sizes.")
  }

  if rows.size > max_rows {
    fail calls.invalid("A pattern can have up to {max_rows} rows.")
  }

  for i in 1..repeats.size {
    if repeats[i - 1].end > repeats[i].start {
      fail calls.invalid(
        "Repeats can't overlap or nest, as those of {repeated_rows(repeats[i - 1])} and {repeated_rows(repeats[i])} would."
      )
    }
  }

  for position, count in rows_worked(rows, repeats, sizes.size) {
    if count > max_worked_rows {
      fail calls.invalid(
        "Size {sizes[position].name} would work {count.with_commas()} rows. A size can work up to {max_worked_rows.with_commas()}, repeats included."
      )
    }
  }

  Design { sizes, rows, repeats }
}
