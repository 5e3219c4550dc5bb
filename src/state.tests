// These tests break each rule in `State.rules` on purpose. The mutations never do, so nothing else
// would notice if a rule were weakened or removed.
import ../share/status { Verdict }
import ./events { DetailsChange, Event, Rewording }
import ./helpers/samples { approved_hat, decision_on, design_of, hat, hat_rows, returned_hat }
import ./pattern { Details, forged }

fn entry_by(author_id: Str) -> Private<Entry> {
  Private("ann", Entry { author_id, at: Moment.epoch(), event: :sent })
}

fn draft() -> Pattern { Pattern { ..hat(), is_sent: false } }

fn as_cap(pattern: Pattern) -> Pattern { Pattern { ..pattern, details: Details { title: "Cap" } } }

// Returns the rule that's broken if this user makes this edit, or "" if none is. Ann is the
// designer of `start`.
fn broken_by(user_id: Str, role: Role, start: Pattern, make_edit: fn(edit State)) -> Text {
  var before = State {}
  before.patterns.insert("hat", Private("ann", start))
  before.history.insert(("hat", "1"), entry_by("ann"))
  var after = copy before, tx = saved_state.fake_tx(user_id, Moment.epoch(), role.rank())
  make_edit(edit after)
  saved_state.run_rules(before, after, edit tx)
  if tx.broken_rule is some(rule) { "{rule.text()}" } else { "" }
}

fn broken_by_saving(user_id: Str, role: Role, start: Pattern, end: Pattern) -> Text {
  broken_by(user_id, role, start, db => db.patterns.put("hat", Private("ann", end)))
}

// Decides on size M, with none of `decide`'s checks.
fn forced(pattern: Pattern, by: Str, verdict: Verdict = :approved) -> Pattern {
  var result = copy pattern
  result.reviews[1] = forged(decision_on(pattern, 1, verdict, by))
  result
}

test "only an editor can set someone else's name" {
  expect broken_by("ann", :designer, hat(), db => db.names.put("ann", "Ann")) == ""
  expect broken_by("bo", :designer, hat(), db => db.names.put("ann", "Ann")) != ""
  expect broken_by("eve", :editor, hat(), db => db.names.put("ann", "Ann")) == ""
}

test "the list of who is disabled follows their accounts" {
  expect broken_by("eve", :admin, hat(), db => db.disabled.put("ann", ()))
    == "the list of who is disabled follows their accounts"
}

test "only a pattern's designer can change it" {
  rule = "only a pattern's designer can change it"
  (start, changed) =
    each((hat(), hat("k16 (20, 24)")), (draft(), as_cap(draft())), (hat(), draft()))
  expect broken_by_saving("ann", :designer, start, changed) == ""
  role = each(Role.designer, Role.admin)
  expect broken_by_saving("bo", role, start, changed) == rule
  expect broken_by_saving("bo", role, hat(), as_cap(hat())) == rule
  expect broken_by("bo", role, hat(), db => db.patterns.remove("hat")) == rule
  expect broken_by("bo", role, hat(), db => db.patterns.put("hat", Private("bo", hat()))) == rule
  expect broken_by("bo", role, hat(), db => db.patterns.put("new", Private("ann", hat()))) == rule
}

test "only an editor decides, in their own name, on someone else's pattern that has been sent" {
  rule = "only an editor decides, and not on their own pattern"
  expect broken_by_saving("eve", :editor, hat(), forced(hat(), "eve")) == ""
  expect broken_by_saving("bo", :designer, hat(), forced(hat(), "bo")) == rule
  expect broken_by_saving("ann", :admin, hat(), forced(hat(), "ann")) == rule
  expect broken_by_saving("eve", :editor, hat(), forced(hat(), "fay")) == rule
  expect broken_by_saving("eve", :editor, draft(), forced(draft(), "eve")) == rule
}

test "a designer can't bring back an approval that was canceled" {
  var canceled = approved_hat()
  canceled.reviews[1] = forged(decision_on(canceled, 1, :approved), is_outdated: true)
  expect broken_by_saving("ann", :designer, canceled, approved_hat())
    == "only an editor decides, and not on their own pattern"
}

test "a correction cancels neither too few sizes nor too many" {
  rule = "a correction cancels just the sizes that it changes"
  (start, design) = (approved_hat(), design_of("{hat_rows}, m1 0 (0, 2) times"))
  expect broken_by_saving("ann", :designer, start, start.corrected(design, Moment.epoch())) == ""
  expect broken_by_saving("ann", :designer, start, Pattern { ..start, design }) == rule
  expect broken_by_saving("ann", :designer, start, Pattern { ..start, design, reviews: Map() })
    == rule
}

test "a return is neither lost while its size is the same, nor kept once it has changed" {
  rule = "a correction cancels just the sizes that it changes"
  (start, design) = (returned_hat(), design_of("{hat_rows}, m1 0 (0, 2) times"))
  corrected = start.corrected(design, Moment.epoch())
  expect broken_by_saving("ann", :designer, start, corrected) == ""
  expect broken_by_saving("ann", :designer, start, Pattern { ..start, design }) == rule

  var lost = copy corrected
  if each(true, false) {
    lost.reviews[0] = forged(start.reviews[0].decision, is_outdated: true)
  } else {
    _ = lost.reviews.swap_remove(0)
  }

  expect broken_by_saving("ann", :designer, start, lost) == rule
}

test "an approved size adds up" {
  wrong = hat(each("k16 (21, 24)", ""))
  expect broken_by_saving("eve", :editor, wrong, forced(wrong, "eve")) == "an approved size adds up"

  // Nor can it be approved on the strength of other instructions, which do.
  borrowed = Pattern { ..wrong, reviews: forced(hat(), "eve").reviews }
  expect broken_by_saving("eve", :editor, wrong, borrowed) == "an approved size adds up"
}

test "a size isn't returned on instructions that it no longer has" {
  (earlier, current) = (hat("k16 (21, 24)"), hat())
  expect broken_by_saving("eve", :editor, current, forced(current, "eve", :returned)) == ""
  stale = Pattern { ..current, reviews: forced(earlier, "eve", :returned).reviews }
  expect broken_by_saving("eve", :editor, current, stale)
    == "a size is only returned on the instructions that it has"
}

test "a history is only added to, in one's own name" {
  rule = "a history is only added to, in one's own name"
  first: (Text, Text) = ("hat", "1")
  second: (Text, Text) = ("hat", "2")
  expect broken_by("eve", :editor, hat(), db => db.history.put(second, entry_by("eve"))) == ""
  expect broken_by("eve", :editor, hat(), db => db.history.put(second, entry_by("ann"))) == rule
  expect broken_by("eve", :editor, hat(), db => db.history.put(first, entry_by("eve"))) == rule
  expect broken_by("ann", :designer, hat(), db => db.history.remove(first)) == rule
}

test "an entry is added now, by someone who sees its pattern, where its readers will find it" {
  rule = "an entry is added now, by someone who sees its pattern"
  (key, stray): ((Text, Text), (Text, Text)) = (("hat", "2"), ("cowl", "1"))
  expect broken_by("ann", :designer, draft(), db => db.history.put(key, entry_by("ann"))) == ""
  expect broken_by("eve", :admin, draft(), db => db.history.put(key, entry_by("eve"))) == rule
  expect broken_by("bo", :designer, hat(), db => db.history.put(key, entry_by("bo"))) == rule
  expect broken_by("ann", :designer, hat(), db => db.history.put(stray, entry_by("ann"))) == rule

  entry = Entry { author_id: "eve", at: Moment.epoch(), event: :commented("Lovely.") }
  misfiled = each(Private("eve", entry), Private("ann", Entry { ..entry, at: entry.at + 1h }))
  expect broken_by("eve", :editor, hat(), db => db.history.put(key, misfiled)) == rule
}

fn broken_by_retitling(start: Pattern, event: Event, filed_under: Text = "hat") -> Text {
  broken_by("ann", :designer, start, db => {
    db.patterns.put("hat", Private("ann", as_cap(start)))
    db.patterns.put("cowl", Private("ann", draft()))
    entry = Entry { author_id: "ann", at: Moment.epoch(), event }
    db.history.put((filed_under, "2"), Private("ann", entry))
  })
}

test "the history shows each change to the details, once a pattern is sent or decided on" {
  rule = "the history shows each change to the details"
  start = each(hat(), Pattern { ..approved_hat(), is_sent: false })
  title = Rewording { was: "Hat", now: "Cap" }
  right = DetailsChange { title, issue: none, description: none }
  expect broken_by_retitling(start, :changed_details(right)) == ""
  expect broken_by_saving("ann", :designer, start, as_cap(start)) == rule
  expect broken_by_retitling(start, :changed_details(right), filed_under: "cowl") == rule
  expect broken_by_retitling(start, :commented("Now a cap.")) == rule

  wrong = each(
    DetailsChange { ..right, title: none },
    DetailsChange { ..right, title: Rewording { was: "Cap", now: "Hat" } },
    DetailsChange { ..right, issue: Rewording { was: "", now: "" } },
    DetailsChange { ..right, description: title },
  )

  expect broken_by_retitling(start, :changed_details(wrong)) == rule
}

fn delete_hat(edit db: State) {
  db.patterns.remove("hat")
  db.history.remove(("hat", "1"))
}

test "only a draft is deleted" {
  expect broken_by("ann", :designer, draft(), delete_hat) == ""
  expect broken_by("ann", :designer, hat(), delete_hat) == "only a draft is deleted"
}

test "a deleted pattern leaves no history" {
  expect broken_by("ann", :designer, draft(), db => db.patterns.remove("hat"))
    == "a deleted pattern leaves no history"
}
