// What a designer does to a pattern as a whole.
import calls { Edit }
import server/backend { Tx, User }
import server/private_rows { Private }
import ../share/design { Design, Sizes }
import ./access { Found }
import ./pattern { Pattern }
import ./state { State }

pub type Details = pattern.Details

pub data NewPattern { details: Details, sizes: Sizes }

export query titles(user: User, db: State) -> List<Text> {
  access.visible_patterns(db, user).map(found => Text(found.pattern.details.title))
}

export mutation create(user: User, edit db: State, edit tx: Tx, new: NewPattern) -> Text {
  id = tx.new_id()
  draft = Pattern { details: new.details, design: Design { sizes: new.sizes }, edited_at: tx.now }
  db.patterns.insert(id, Private(user.id, draft))
  id
}

export mutation change_details(
  user: User,
  edit db: State,
  edit tx: Tx,
  id: Text,
  change: Edit<Details>,
) -> Details {
  found = access.pattern(db, user, id, :change)
  details = change.over(found.pattern.details)
  found.save(edit db, Pattern { ..found.pattern, details, edited_at: tx.now })
  details
}

export mutation change_sizes(
  user: User,
  edit db: State,
  edit tx: Tx,
  id: Text,
  change: Edit<Sizes>,
) -> Sizes {
  found = access.pattern(db, user, id, :change)
  sizes = change.over(found.pattern.design.sizes)
  correct(edit db, edit tx, found, found.pattern.design.with_sizes(sizes))
  sizes
}

// Saves a new design, which cancels the approval of each size that it changes.
pub fn correct(edit db: State, edit tx: Tx, found: Found, design: Design) {
  if design == found.pattern.design { return }
  found.save(edit db, found.pattern.corrected(design, tx.now))
}
