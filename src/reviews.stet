// An editor approves or returns one size, or approves all those that are waiting.
import calls { Seen }
import server/backend { Tx, User }
import ../share/design { Design }
import ../share/instructions { Instructions }
import ../share/standings { WaitingSize, is_counted }
import ../share/status { Verdict }
import ./access
import ./events { Decided, Event }
import ./history
import ./pattern { Decision, Pattern }
import ./state { State }

pub type Remark = events.Remark

// All that a decision rests on. Other sizes aren't in it, so a correction to one of those doesn't
// stop the editor. `last_decided_at` keeps them from overruling a colleague unawares.
pub data SizeOnScreen { size_id: Int, instructions: Instructions, last_decided_at: Moment? }

// fair_decisions.stet proves when this is refused, and what it saves.
export mutation decide(
  user: User,
  edit db: State,
  edit tx: Tx,
  id: Text,
  seen: Seen<SizeOnScreen>,
  verdict: Verdict,
  note: Remark = "",
) {
  found = access.pattern(db, user, id, :decide)
  size_id = seen.value.size_id
  instructions = found.pattern.design.instructions(size_id)
    else fail calls.not_found("The designer has removed that size.")
  last_decided_at = found.pattern.reviews.get(size_id)?.decision.decided_at
  seen.check_unchanged(SizeOnScreen { size_id, instructions, last_decided_at })
  if verdict is :returned and note.is_blank() {
    fail calls.invalid("Tell the designer what to correct.", field: "note")
  }

  var decided = copy found.pattern
  decided.decide(size_id, Decision {
    verdict,
    note: note.trim(),
    editor_id: user.id,
    decided_at: tx.now,
    instructions,
  })

  found.save(edit db, decided)
  event = Decided { size_name: instructions.size_name, verdict, note: note.trim() }
  history.record(edit db, edit tx, found, :decided(event))
}

// Approves all the sizes that were waiting on the editor's screen, or else none, and returns their
// names. It takes the design that was `shown`, since twelve sizes' instructions are far larger.
export mutation approve_waiting(
  user: User,
  edit db: State,
  edit tx: Tx,
  id: Text,
  shown: Design,
  seen: Seen<List<WaitingSize>>,
) -> List<Text> {
  found = access.pattern(db, user, id, :decide)
  seen.check_unchanged(still_waiting(found.pattern, shown, seen.value))
  size_ids = seen.value.map(size => size.size_id)
  found.save(edit db, found.pattern.with_approvals(size_ids, user.id, tx.now))

  names = found.pattern.design.sizes.filter(it => size_ids.has(it.id)).map(it => Text(it.name))
  history.record_each(edit db, edit tx, found, names.map(size_name => {
    Event.decided(Decided { size_name, verdict: :approved, note: "" })
  }))

  names
}

// Whether the size has no approval or return, isn't back as it was returned, and has the
// instructions and the last decision that were shown.
pub spec fn is_still_open(size: WaitingSize, shown: Design, pattern: Pattern) -> Bool {
  opaque

  not pattern.is_approved(size.size_id)
    and not pattern.is_returned(size.size_id)
    and pattern.design.instructions(size.size_id) returns _
    and not pattern.is_back_as_returned(size.size_id)
    and shown.instructions(size.size_id) returns _
    and pattern.design.instructions(size.size_id) == shown.instructions(size.size_id)
    and pattern.reviews.get(size.size_id)?.decision.decided_at == size.last_decided_at
}

// Those of `seen` that are waiting just as they were shown, in the order of the sizes.
fn still_waiting(pattern: Pattern, shown: Design, seen: [WaitingSize]) -> List<WaitingSize> {
  claim every size in result { is_still_open(size, shown, pattern) }

  var still = List<WaitingSize>()
  for position, size in pattern.design.sizes {
    last_decided_at = pattern.reviews.get(size.id)?.decision.decided_at
    waiting = WaitingSize { size_id: size.id, last_decided_at }
    if seen.has(waiting)
        and is_counted(pattern.status_at(position), pattern.is_back_as_returned(size.id))
        and pattern.design.instructions(size.id) == shown.instructions(size.id) {
      still.push(waiting)
    }
  }

  still
}
