// Proves that asking for a hidden pattern tells a user nothing, not even that it exists. Nothing
// calls this. The chart and the mutations are compared in the same way by access.tests.
import server/backend { User }
import ./access
import ./history
import ./sheets
import ./state { State }

type Outcome<T, E> = replied(T) | refused(E)

fn outcome<T, E>(query: fn() -> T fails E) -> Outcome<T, E> {
  :replied(query() catch refusal { return :refused(refusal) })
}

// Deleting a pattern that the user may not see makes no difference to any sheet that they ask for,
// or to its refusal. So nor does anything that's in it.
pub fn hidden_pattern_changes_no_sheet(
  edit db: State,
  user: User,
  hidden_id: Text,
  asked_id: Text,
) -> ProofOnly<Bool> fails nothing {
  claim result

  spec is_hidden = not access.may_see(db, user, hidden_id)
  before = outcome(() => sheets.one(user, db, asked_id))
  db.patterns.remove(hidden_id)
  after = outcome(() => sheets.one(user, db, asked_id))
  proof_only(not is_hidden or identical(before, after))
}

// The same goes for `look_up`, which has its refusal in its result.
pub fn hidden_pattern_is_looked_up_like_none(db: State, user: User, id: Text) -> ProofOnly<Bool>
    fails nothing {
  claim result

  here = outcome(() => sheets.look_up(user, db, id))
  nowhere = outcome(() => sheets.look_up(user, State {}, id))
  proof_only(access.may_see(db, user, id) or identical(here, nowhere))
}

// Its history is refused just as if there were no such pattern, whatever the cursor.
pub fn hidden_history_is_like_none(db: State, user: User, id: Text, cursor: Text) -> ProofOnly<Bool>
    fails nothing {
  claim result

  here = outcome(() => history.page(user, db, id, cursor))
  nowhere = outcome(() => history.page(user, State {}, id, cursor))
  proof_only(access.may_see(db, user, id) or identical(here, nowhere))
}

// Every mutation of a pattern begins by asking for it, and is refused in the same way.
pub fn hidden_pattern_is_like_none(
  db: State,
  user: User,
  id: Text,
  action: access.Action,
) -> ProofOnly<Bool> fails nothing {
  claim result

  here = outcome(() => access.pattern(db, user, id, action))
  nowhere = outcome(() => access.pattern(State {}, user, id, action))
  proof_only(access.may_see(db, user, id) or identical(here, nowhere))
}
