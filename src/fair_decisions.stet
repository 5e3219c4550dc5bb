// Proves what the mutations in reviews.stet do. Nothing calls this. As claims of the mutations
// themselves, these would hide their bodies from the proofs of `State.rules`.
import calls { Seen }
import server/backend { Tx, User }
import ../share/design { Design }
import ../share/instructions { Instructions }
import ../share/standings { WaitingSize }
import ../share/status { Verdict }
import ./access
import ./pattern { Pattern }
import ./reviews { Remark, SizeOnScreen, is_still_open }
import ./state { State }

// Whether the size still has the instructions, and the last decision, that were on the screen.
spec fn is_still(shown: SizeOnScreen, pattern: Pattern) -> Bool {
  pattern.design.instructions(shown.size_id) returns _
    and pattern.design.instructions(shown.size_id) == shown.instructions
    and pattern.reviews.get(shown.size_id)?.decision.decided_at == shown.last_decided_at
}

spec fn adds_up(instructions: Instructions) -> Bool {
  instructions.lines.size > 0 and instructions.reaches_the_end()
}

// Whether this verdict now stands on what was shown, and no other size's has changed.
spec fn is_recorded(
  shown: SizeOnScreen,
  verdict: Verdict,
  before: Pattern,
  after: Pattern,
) -> Bool {
  after.design == before.design
    and after.reviews.get(shown.size_id) is some(review)
    and not review.is_outdated
    and review.decision.verdict == verdict
    and review.decision.instructions == shown.instructions
    and every other: Int {
      other == shown.size_id or after.reviews.get(other) == before.reviews.get(other)
    }
}

// Whether an editor is deciding on someone else's pattern that they may see, their screen is up to
// date, and it's an approval that adds up or a return with a note.
spec fn is_fair(
  db: State,
  user: User,
  id: Text,
  shown: SizeOnScreen,
  verdict: Verdict,
  note: Text,
) -> Bool {
  access.may_see(db, user, id)
    and db.patterns.row(id)?.owner != user.id
    and access.saved(db, id) is some(pattern)
    and is_still(shown, pattern)
    and if verdict is :approved { adds_up(shown.instructions) } else { not note.is_blank() }
}

pub fn is_accepted_just_if_fair(
  user: User,
  edit db: State,
  edit tx: Tx,
  id: Text,
  seen: Seen<SizeOnScreen>,
  verdict: Verdict,
  note: Remark,
) -> ProofOnly<Bool> fails nothing {
  claim result

  spec was_fair = is_fair(db, user, id, seen.value, verdict, note)
  reviews.decide(user, edit db, edit tx, id, seen, verdict, note) catch _ {
    return proof_only(not was_fair)
  }

  proof_only(was_fair)
}

pub fn saves_what_was_seen(
  user: User,
  edit db: State,
  edit tx: Tx,
  id: Text,
  seen: Seen<SizeOnScreen>,
  verdict: Verdict,
  note: Remark,
) -> ProofOnly<Bool> fails nothing {
  claim result

  spec start = db
  reviews.decide(user, edit db, edit tx, id, seen, verdict, note) catch _ {
    return proof_only(true)
  }

  proof_only(
    db.patterns.differs_only_at(start.patterns, id)
      and access.saved(start, id) is some(before)
      and access.saved(db, id) is some(after)
      and is_recorded(seen.value, verdict, before, after)
  )
}

// Whether every approval and return is as it was, and each new approval is of a size that adds up.
spec fn does_no_harm(before: Pattern, after: Pattern) -> Bool {
  every size_id: Int {
    if before.is_approved(size_id) or before.is_returned(size_id) {
      after.reviews.get(size_id) == before.reviews.get(size_id)
    } else if after.is_approved(size_id) {
      after.design.instructions(size_id) returns _
        and after.design.instructions(size_id) is some(own)
        and adds_up(own)
    } else {
      true
    }
  }
}

// Whether each size whose latest decision returned the instructions that it has now still has that
// decision, even if a correction has ended it.
spec fn overrules_no_return(before: Pattern, after: Pattern) -> Bool {
  every size_id, review in before.reviews {
    if review.decision.verdict is :returned
        and before.design.instructions(size_id) returns _
        and before.design.instructions(size_id) == review.decision.instructions {
      after.reviews.get(size_id) == review
    }
  }
}

// Whether each size that was counted is approved as it was shown, and no other size has changed.
spec fn approves_just(
  counted: [WaitingSize],
  shown: Design,
  editor_id: Text,
  now: Moment,
  before: Pattern,
  after: Pattern,
) -> Bool {
  after.design == before.design
    and (every size in counted {
      is_still_open(size, shown, before) and after.is_newly_approved(size.size_id, editor_id, now)
    })
    and every other: Int {
      (any size in counted { size.size_id == other })
        or after.reviews.get(other) == before.reviews.get(other)
    }
}

pub fn approves_what_was_waiting(
  user: User,
  edit db: State,
  edit tx: Tx,
  id: Text,
  shown: Design,
  seen: Seen<List<WaitingSize>>,
) {
  claim if succeeds { db.patterns.differs_only_at((old db).patterns, id) }
  claim if succeeds {
    access.saved(old db, id) is some(before)
      and access.saved(db, id) is some(after)
      and approves_just(seen.value, shown, user.id, tx.now, before, after)
  }

  claim if succeeds {
    access.saved(old db, id) is some(before)
      and access.saved(db, id) is some(after)
      and does_no_harm(before, after)
      and overrules_no_return(before, after)
  }

  _ = reviews.approve_waiting(user, edit db, edit tx, id, shown, seen)
}
