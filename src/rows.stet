// What a designer does to a pattern's rows. Rows go by their ids, since their numbers may have
// changed since the page was drawn.
import calls { Edit, Seen }
import server/backend { Tx, User }
import ../share/arranging { index_of, with_ids }
import ../share/design { Design, PlacedRow, Row, sizes_have_changed }
import ../share/reading { Pasted }
import ./access
import ./patterns { correct }
import ./state { State }

// Adds rows above the one whose id is `before`, or else at the end. `size_ids` are the sizes that
// their numbers were written for.
export mutation add(
  user: User,
  edit db: State,
  edit tx: Tx,
  id: Text,
  size_ids: Seen<List<Int>>,
  before: Text?,
  new_rows: List<Row>,
) {
  found = access.pattern(db, user, id, :change)
  design = found.pattern.design
  check_sizes(design, size_ids)
  (at, added) = (place_before(design.rows, before), with_ids(tx.new_id(), new_rows))
  correct(edit db, edit tx, found, arranging.with_rows(design, at, added))
}

// Adds typed rows and repeats at the end, or else none of them. A repeat goes by row numbers, so
// `row_ids` are the rows that were on the screen.
export mutation paste(
  user: User,
  edit db: State,
  edit tx: Tx,
  id: Text,
  size_ids: Seen<List<Int>>,
  row_ids: List<Text>,
  pasted: Pasted,
) {
  found = access.pattern(db, user, id, :change)
  design = found.pattern.design
  check_sizes(design, size_ids)
  if not pasted.repeats.is_empty() and row_ids != design.row_ids() {
    fail calls.invalid("The pattern's rows have changed. Check your repeat, and save again.")
  }

  longer = arranging.with_pasted(design, tx.new_id(), pasted)
  correct(edit db, edit tx, found, longer)
}

export mutation change(
  user: User,
  edit db: State,
  edit tx: Tx,
  id: Text,
  size_ids: Seen<List<Int>>,
  row_id: Text,
  edited: Edit<Row>,
) -> Row {
  found = access.pattern(db, user, id, :change)
  design = found.pattern.design
  at = index_of(design.rows, row_id)
  row = edited.over(design.rows[at].row)
  check_sizes(design, size_ids)
  correct(edit db, edit tx, found, arranging.with_row_changed(design, at, row))
  row
}

export mutation move(
  user: User,
  edit db: State,
  edit tx: Tx,
  id: Text,
  row_id: Text,
  before: Text?,
) {
  found = access.pattern(db, user, id, :change)
  if before == row_id { return }
  design = found.pattern.design
  (index, below) = (index_of(design.rows, row_id), place_before(design.rows, before))
  correct(edit db, edit tx, found, arranging.with_row_moved(design, index, below))
}

export mutation delete(user: User, edit db: State, edit tx: Tx, id: Text, seen: Seen<PlacedRow>) {
  found = access.pattern(db, user, id, :change)
  design = found.pattern.design
  index = index_of(design.rows, seen.value.id)
  seen.check_unchanged(design.rows[index])
  correct(edit db, edit tx, found, arranging.without_row(design, index))
}

// Numbers that were written for other sizes, or for the same ones in another order, would land in
// the wrong columns.
pub fn check_sizes(design: Design, size_ids: Seen<List<Int>>) {
  size_ids.check_unchanged(design.size_ids(), message: sizes_have_changed)
}

fn place_before(rows: [PlacedRow], row_id: Text?) -> Size {
  if row_id is some(next) { index_of(rows, next) } else { rows.size }
}
