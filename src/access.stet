// Who may see and do what. Queries and mutations get their rows from these functions, and don't
// test the user themselves.
import server/backend { User }
import server/private_rows { Private }
import ./pattern { Pattern }
import ./state { State }

// A pattern that someone may see.
pub data Found { id: Text, designer_id: Text, pattern: Pattern }

// Returns none if the pattern is hidden from this user.
pub fn open(user: User, stored: Private<Pattern>) -> read Pattern? {
  from stored

  claim (result is not none) == (stored.owner == user.id)

  stored.read(private_rows.read_as(user.id))
}

pub fn visible_patterns(db: State, user: User) -> List<Found> {
  var visible = List<Found>()
  for row in db.patterns.all_with_key(it => it.designer, user.id) {
    stored = row.value()
    pattern = open(user, stored) else continue
    visible.push(Found { id: row.key(), designer_id: stored.owner, pattern })
  }

  visible
}
