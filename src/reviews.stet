// An editor approves or returns one size.
import calls { Seen }
import server/backend { Tx, User }
import ../share/instructions { Instructions }
import ../share/status { Verdict }
import ./access
import ./events { Decided }
import ./history
import ./pattern { Decision }
import ./state { State }

pub type Remark = events.Remark

// All that a decision rests on. Other sizes aren't in it, so a correction to one of those doesn't
// stop the editor. `last_decided_at` keeps them from overruling a colleague unawares.
pub data SizeOnScreen { size_id: Int, instructions: Instructions, last_decided_at: Moment? }

// fair_decisions.stet proves when this is refused, and what it saves.
export mutation decide(
  user: User,
  edit db: State,
  edit tx: Tx,
  id: Text,
  seen: Seen<SizeOnScreen>,
  verdict: Verdict,
  note: Remark = "",
) {
  found = access.pattern(db, user, id, :decide)
  size_id = seen.value.size_id
  instructions = found.pattern.design.instructions(size_id)
    else fail calls.not_found("The designer has removed that size.")
  last_decided_at = found.pattern.reviews.get(size_id)?.decision.decided_at
  seen.check_unchanged(SizeOnScreen { size_id, instructions, last_decided_at })
  if verdict is :returned and note.is_blank() {
    fail calls.invalid("Tell the designer what to correct.", field: "note")
  }

  var decided = copy found.pattern
  decided.decide(size_id, Decision {
    verdict,
    note: note.trim(),
    editor_id: user.id,
    decided_at: tx.now,
    instructions,
  })

  found.save(edit db, decided)
  event = Decided { size_name: instructions.size_name, verdict, note: note.trim() }
  history.record(edit db, edit tx, found, :decided(event))
}
