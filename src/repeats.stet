// What a designer does to a pattern's repeats of rows, in their form. `rows.paste` adds typed ones.
import calls { Edit, Seen }
import server/backend { Tx, User }
import ../share/arranging { ChosenRepeat }
import ../share/design { Design }
import ./access
import ./patterns { correct }
import ./rows { check_sizes }
import ./state { State }

export mutation add(
  user: User,
  edit db: State,
  edit tx: Tx,
  id: Text,
  size_ids: Seen<List<Int>>,
  chosen: ChosenRepeat,
) {
  found = access.pattern(db, user, id, :change)
  check_sizes(found.pattern.design, size_ids)
  changed = arranging.with_chosen(found.pattern.design, tx.new_id(), chosen)
  correct(edit db, edit tx, found, changed)
}

export mutation change(
  user: User,
  edit db: State,
  edit tx: Tx,
  id: Text,
  size_ids: Seen<List<Int>>,
  repeat_id: Text,
  edited: Edit<ChosenRepeat>,
) -> ChosenRepeat {
  found = access.pattern(db, user, id, :change)
  design = found.pattern.design
  chosen = edited.over(saved(design, repeat_id))
  check_sizes(design, size_ids)
  correct(edit db, edit tx, found, arranging.with_chosen(design, repeat_id, chosen))
  chosen
}

// Its rows stay, and are worked once.
export mutation delete(
  user: User,
  edit db: State,
  edit tx: Tx,
  id: Text,
  repeat_id: Text,
  seen: Seen<ChosenRepeat>,
) {
  found = access.pattern(db, user, id, :change)
  seen.check_unchanged(saved(found.pattern.design, repeat_id))
  correct(edit db, edit tx, found, arranging.without_repeat(found.pattern.design, repeat_id))
}

fn saved(design: Design, repeat_id: Str) -> ChosenRepeat {
  placed = design.repeats.first_where(it => it.id == repeat_id)
    else fail calls.not_found("That repeat has been removed.")
  ChosenRepeat(design, placed)
}
