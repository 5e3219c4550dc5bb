// These tests break each rule in `State.rules` on purpose. The mutations never do, so nothing else
// would notice if a rule were weakened or removed.
import ./pattern { Details, hat }

fn titled(title: Str) -> Pattern { Pattern { ..hat(), details: Details { title } } }

// Returns whether the rules let `user_id` make this edit, starting from a State in which Ann has
// one pattern.
fn is_allowed(user_id: Str, role: Int = 0, make_edit: fn(edit State)) -> Bool {
  var before = State {}
  before.patterns.insert("hat", Private("ann", titled("Hat")))
  var after = copy before, tx = saved_state.fake_tx(user_id, Moment.epoch(), role)
  make_edit(edit after)
  saved_state.run_rules(before, after, edit tx)
  tx.broken_rule is none
}

test "only an editor can set someone else's name" {
  expect is_allowed("ann", current => current.names.put("ann", "Ann"))
  expect not is_allowed("bo", current => current.names.put("ann", "Ann"))
  expect is_allowed("bo", Role.editor.rank(), current => current.names.put("ann", "Ann"))
}

test "only a pattern's designer can change it" {
  expect is_allowed("ann", current => current.patterns.put("hat", Private("ann", titled("Cap"))))
  changed = Private(each("ann", "bo"), titled("Cap"))
  expect not is_allowed("bo", current => current.patterns.put("hat", changed))
  expect not is_allowed("bo", current => current.patterns.remove("hat"))
}
