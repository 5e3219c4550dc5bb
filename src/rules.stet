// The rules about how a saved pattern may change. `State.rules` holds every mutation to them. They
// judge only the outcome, so they don't rely on the code that made it.
import ../share/design
import ../share/status { Verdict }
import ./events { Event, Rewording }
import ./pattern { Details, Pattern, Review }

// Whether nothing but the reviews has changed.
pub fn is_same_work(before: Pattern, after: Pattern) -> Bool {
  before.details == after.details
    and before.design == after.design
    and before.edited_at == after.edited_at
    and before.is_sent == after.is_sent
}

// Whether `review` is anything but the one that the size already had, which may since have become
// outdated. So one that's brought back from being outdated counts as new.
fn is_new_decision(before: read Review?, review: Review) -> Bool {
  earlier = before else return true
  earlier.decision != review.decision or (earlier.is_outdated and not review.is_outdated)
}

// Whether each new decision is in the name of `editor_id`, which is none for someone who may not
// decide on this pattern.
pub fn is_decided_by(editor_id: Str?, before: read Pattern?, after: Pattern) -> Bool {
  after.reviews.all((size_id, review) => {
    not is_new_decision(before?.reviews.get(size_id), review)
      or (after.is_sent and editor_id == review.decision.editor_id)
  })
}

// Whether each new return is of its size's present instructions. `approved_sizes_add_up` asks the
// same of approvals.
pub fn returns_are_current(before: read Pattern?, after: Pattern) -> Bool {
  after.reviews.all((size_id, review) => {
    review.decision.verdict is not :returned
      or not is_new_decision(before?.reviews.get(size_id), review)
      or after.design.instructions(size_id) == review.decision.instructions
  })
}

// Gives none if the size has no decision, or an outdated one.
fn standing_verdict(pattern: Pattern, size_id: Int) -> Verdict? {
  review = try pattern.reviews.get(size_id)
  if review.is_outdated { none } else { review.decision.verdict }
}

// Whether each approval and each return has lasted if its size's instructions are the same, and
// ended if they aren't. This leaves out a size that has just been decided again.
pub fn cancels_just_changed_sizes(before: Pattern, after: Pattern) -> Bool {
  before.reviews.all((size_id, earlier) => {
    if after.reviews.get(size_id) is some(review) and is_new_decision(earlier, review) {
      return true
    }

    instructions = before.design.instructions(size_id) else return true
    if after.design.instructions(size_id) == instructions {
      standing_verdict(after, size_id) == standing_verdict(before, size_id)
    } else {
      standing_verdict(after, size_id) is none
    }
  })
}

// Whether each approved size has the instructions that its editor saw, and those add up.
pub fn approved_sizes_add_up(pattern: Pattern) -> Bool {
  claim never panics
  claim terminates
  claim result == (every size_id, review in pattern.reviews {
    if pattern.is_approved(size_id) {
      pattern.design.instructions(size_id) == review.decision.instructions
        and review.decision.instructions.lines.size > 0
        and review.decision.instructions.reaches_the_end()
    }
  })

  pattern.reviews.all((size_id, review) => {
    proof design.lines_are_short(pattern.design, size_id)
    not pattern.is_approved(size_id)
      or (pattern.design.instructions(size_id) == review.decision.instructions
        and review.decision.instructions.adds_up())
  })
}

// Whether the details have changed while the pattern was sent, or had a decision on it.
pub fn needs_details_entry(before: Pattern, after: Pattern) -> Bool {
  before.details != after.details and (before.is_sent or before.reviews.size != 0)
}

// Whether `event` has the whole old and new text of each detail that changed, and of no other.
pub fn shows_details(event: Event, before: Details, after: Details) -> Bool {
  event is :changed_details(change)
    and shows_text(change.title, before.title, after.title)
    and shows_text(change.issue, before.issue, after.issue)
    and shows_text(change.description, before.description, after.description)
}

fn shows_text(shown: Rewording?, before: Str, after: Str) -> Bool {
  rewording = shown else return before == after
  before != after and rewording.was == before and rewording.now == after
}
