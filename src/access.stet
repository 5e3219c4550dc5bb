// Who may see and do what. Queries and mutations get their rows from these functions, and don't
// test the user themselves.
import calls
import server/backend { User }
import server/private_rows { Private }
import server/store
import ./events { Entry }
import ./pattern { Pattern }
import ./roles { Role }
import ./state { State }

// A pattern that someone may see.
pub data Found { id: Text, designer_id: Text, pattern: Pattern }

// The pattern that's saved under `id`, whoever may see it. Only a claim can use this.
pub spec fn saved(db: State, id: Text) -> Pattern? {
  stored = try db.patterns.row(id)
  stored.read(private_rows.read_as(stored.owner))
}

// The same for an entry in that pattern's history.
pub spec fn saved_entry(db: State, id: Text, entry_id: Text) -> Entry? {
  stored = try db.history.row((id, entry_id))
  stored.read(private_rows.read_as(stored.owner))
}

// A designer sees their own patterns, and an editor also those that have been sent.
pub spec fn may_see(db: State, user: User, id: Text) -> Bool {
  db.patterns.row(id)?.owner == user.id
    or (user.role >= Role.editor.rank() and saved(db, id)?.is_sent == true)
}

// Returns none if the pattern is hidden from this user.
pub fn open(user: User, stored: Private<Pattern>) -> read Pattern? {
  from stored

  claim if stored.owner == user.id { result is not none }
  claim if result is some(shown) {
    stored.owner == user.id or (user.role >= Role.editor.rank() and shown.is_sent)
  }

  pattern = try stored.read(private_rows.read_as(stored.owner))
  if stored.owner == user.id or (is_editor(user) and pattern.is_sent) { pattern } else { none }
}

fn is_editor(user: User) -> Bool { user.role >= Role.editor.rank() }

// This gives only ids, since copies of all those patterns wouldn't fit in a request's memory.
pub fn visible_ids(db: State, user: User) -> List<Text> {
  claim every id: Text { result.has(id) == may_see(db, user, id) }

  own = db.patterns.all_with_key(it => it.designer, user.id).keys()
  prove every id: Text { own.has(id) == (db.patterns.row(id)?.owner == user.id) }
  if not is_editor(user) { return own }

  sent = db.patterns.all_with_key(it => it.is_sent, true).keys()
  prove every id: Text { sent.has(id) == (saved(db, id)?.is_sent == true) }
  is_own = Set.of(own)
  own + sent.filter(id => not is_own.has(id))
}

fn find(db: State, user: User, id: Str) -> Found? {
  stored = try db.patterns.get(id)
  Found { id, designer_id: stored.owner, pattern: try open(user, stored) }
}

pub type Action = read | change | decide

// Returns why `user` may not do `action` to a pattern that they can see, or none if they may. The
// screens ask this too, so that they offer only what the server would allow.
pub fn refusal(user: User, found: Found, action: Action) -> Str? {
  claim if action is :change { (result is none) == (found.designer_id == user.id) }
  claim if action is :decide {
    (result is none) == (user.role >= Role.editor.rank() and found.designer_id != user.id)
  }

  who_may(action, is_designer: found.designer_id == user.id, is_editor: is_editor(user))
}

// The first row that matches wins.
table who_may(action: Action, is_designer: Bool, is_editor: Bool) -> Str? {
  :read   | _     | _     => none
  :change | true  | _     => none
  :change | false | _     => "Only a pattern's designer can change it."
  :decide | _     | false => "Only an editor can approve or return a size."
  :decide | true  | true  => "Another editor has to check your own pattern."
  :decide | false | true  => none
}

// A hidden pattern gets the same answer as one that doesn't exist.
pub fn pattern(db: State, user: User, id: Str, action: Action) -> Found {
  found = find(db, user, id)
    else fail calls.not_found("There's no such pattern, or it isn't open to you.")
  if refusal(user, found, action) is some(reason) { fail calls.forbidden(reason) }
  found
}

// Whoever can see a pattern can see its history. Each entry comes with its id.
pub fn history(
  db: State,
  user: User,
  id: Str,
  cursor: Str,
  limit: Int,
) -> store.Page<(Text, Entry)> {
  claim if succeeds { may_see(db, user, id) }
  claim if succeeds {
    every item in result.items { saved_entry(db, id, item.0) == item.1 }
  }

  reader = private_rows.read_as(pattern(db, user, id, :read).designer_id)
  newest_first = db.history.all().under(id).reversed()
  newest_first.page<(Text, Entry)>(cursor, limit, (key, stored) => (key.1, try stored.read(reader)))
}

pub fn Found.save(self, edit db: State, take changed: Pattern) {
  db.patterns.put(@id, Private(@designer_id, changed))
}
