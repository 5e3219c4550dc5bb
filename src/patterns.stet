// What a designer does to a pattern as a whole.
import calls { Edit, Seen }
import server/backend { Tx, User }
import server/private_rows { Private }
import ../share/design { Design, Sizes }
import ./access { Found }
import ./events { Correction, DetailsChange }
import ./history
import ./pattern { Pattern }
import ./state { State }

pub type Details = pattern.Details

pub data NewPattern { details: Details, sizes: Sizes }

export mutation create(user: User, edit db: State, edit tx: Tx, new: NewPattern) -> Text {
  start(edit db, edit tx, user, new.details, Design { sizes: new.sizes })
}

// Saves a new draft, and returns its id.
pub fn start(edit db: State, edit tx: Tx, user: User, details: Details, design: Design) -> Text {
  id = tx.new_id()
  db.patterns.insert(id, Private(user.id, Pattern { details, design, edited_at: tx.now }))
  id
}

export mutation change_details(
  user: User,
  edit db: State,
  edit tx: Tx,
  id: Text,
  change: Edit<Details>,
) -> Details {
  found = access.pattern(db, user, id, :change)
  details = change.over(found.pattern.details)
  found.save(edit db, Pattern { ..found.pattern, details, edited_at: tx.now })
  if details != found.pattern.details and records_changes(found.pattern) {
    changed = DetailsChange.between(found.pattern.details, details)
    history.record(edit db, edit tx, found, :changed_details(changed))
  }

  details
}

export mutation change_sizes(
  user: User,
  edit db: State,
  edit tx: Tx,
  id: Text,
  change: Edit<Sizes>,
) -> Sizes {
  found = access.pattern(db, user, id, :change)
  sizes = change.over(found.pattern.design.sizes)
  correct(edit db, edit tx, found, found.pattern.design.with_sizes(sizes))
  sizes
}

// Sends a pattern to the editors, or takes it back as a draft.
export mutation set_sent(user: User, edit db: State, edit tx: Tx, id: Text, is_sent: Bool) {
  found = access.pattern(db, user, id, :change)
  if is_sent == found.pattern.is_sent { return }
  found.save(edit db, Pattern { ..found.pattern, is_sent })
  history.record(edit db, edit tx, found, if is_sent { :sent } else { :taken_back })
}

// `edited_at` keeps an old screen from deleting work that it hasn't shown.
export mutation delete(user: User, edit db: State, id: Text, edited_at: Seen<Moment>) {
  found = access.pattern(db, user, id, :change)
  if found.pattern.is_sent {
    fail calls.invalid("The editors have this pattern. Take it back before you delete it.")
  }

  edited_at.check_unchanged(found.pattern.edited_at)
  db.patterns.remove(id)
  _ = db.history.remove_range(:under(id))
}

// Saves a new design, which cancels the approval of each size that it changes.
pub fn correct(edit db: State, edit tx: Tx, found: Found, design: Design) {
  if design == found.pattern.design { return }
  corrected = found.pattern.corrected(design, tx.now)
  found.save(edit db, corrected)
  if not records_changes(found.pattern) { return }
  correction = Correction.between(found.pattern, corrected) else return
  history.record(edit db, edit tx, found, :corrected(correction))
}

// Work on a draft isn't history until an editor has decided on some of it.
fn records_changes(pattern: Pattern) -> Bool { pattern.is_sent or pattern.reviews.size > 0 }
