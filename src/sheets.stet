// All that a pattern's screens show. The page works out the stitch counts from the design, with the
// same code that the server decides by.
import calls { CallError }
import server/backend { User }
import ../share/design { Design }
import ../share/standings { ShownReview, SizeStatus }
import ../share/status { Stage }
import ./access
import ./account
import ./pattern { Details, Pattern, Review }
import ./state { State }

pub data Sheet {
  id: Text,
  details: Details,
  designer: Text,
  design: Design,
  sizes: List<SizeStatus>,
  reviews: List<ShownReview>,
  edited_at: Moment,
  stage: Stage,
  may_change: Bool,
  may_decide: Bool,
}

// Whether each size is shown as approved or returned just while that decision stands, and the
// pattern as ready just when it's sent and every size is approved.
pub spec fn shows_standing(shown: [SizeStatus], stage: Stage, pattern: Pattern) -> Bool {
  sizes = pattern.design.sizes
  shown.size == sizes.size
    and (every i in 0..sizes.size {
      shown[i].id == sizes[i].id
        and shown[i].name == sizes[i].name
        and (shown[i].status is :approved) == pattern.is_approved(sizes[i].id)
        and (shown[i].status is :returned) == pattern.is_returned(sizes[i].id)
    })
    and (stage is :ready)
      == (pattern.is_sent and every size in sizes { pattern.is_approved(size.id) })
}

// Whether each size's latest decision is shown, with its own verdict and note, and with the
// instructions that it was made on just if it no longer stands.
spec fn shows_decisions(shown: [ShownReview], pattern: Pattern) -> Bool {
  (every size_id, _ in pattern.reviews {
    any it in shown { it.size_id == size_id }
  })
    and every it in shown {
      pattern.reviews.get(it.size_id) is some(review)
        and it.verdict == review.decision.verdict
        and it.note == review.decision.note
        and (it.outdated is not none) == review.is_outdated
        and (if it.outdated is some(earlier) { earlier == review.decision.instructions })
    }
}

spec fn shows(sheet: Sheet, db: State, id: Text) -> Bool {
  access.saved(db, id) is some(pattern)
    and sheet.design == pattern.design
    and shows_standing(sheet.sizes, sheet.stage, pattern)
    and shows_decisions(sheet.reviews, pattern)
}

export query one(user: User, db: State, id: Text) -> Sheet {
  claim succeeds == access.may_see(db, user, id)
  claim if succeeds { shows(result, db, id) }

  found = access.pattern(db, user, id, :read)
  sizes = statuses(found.pattern)
  Sheet {
    id,
    details: found.pattern.details,
    designer: account.name_of(db, found.designer_id),
    design: found.pattern.design,
    sizes,
    reviews: found.pattern.reviews.map(
      (size_id, review) => shown(db, found.pattern, size_id, review)
    ),
    edited_at: found.pattern.edited_at,
    stage: status.stage_of(sizes.map(size => size.status), found.pattern.is_sent),
    may_change: access.refusal(user, found, :change) is none,
    may_decide: access.refusal(user, found, :decide) is none,
  }
}

pub type Lookup = found(Sheet) | refused(reason: Text)

// Gives what `one` does, with its refusal as a result. A screen that awaits this isn't replaced
// when its pattern is taken back, so it remembers what it has shown.
export query look_up(user: User, db: State, id: Text) -> Lookup {
  claim (succeeds and result is :found(_)) == access.may_see(db, user, id)
  claim if succeeds and result is :found(sheet) { shows(sheet, db, id) }

  :found(one(user, db, id) catch CallError(refusal) { return :refused(refusal.message) })
}

fn shown(db: State, pattern: Pattern, size_id: Int, review: Review) -> ShownReview {
  decision = review.decision
  ShownReview {
    size_id,
    verdict: decision.verdict,
    note: decision.note,
    editor: account.name_of(db, decision.editor_id),
    decided_at: decision.decided_at,
    outdated: if review.is_outdated { decision.instructions } else { none },
    is_back_as_returned: pattern.is_back_as_returned(size_id),
  }
}

pub fn statuses(pattern: Pattern) -> List<SizeStatus> {
  sizes = pattern.design.sizes
  List.filled_by(sizes.size, position => SizeStatus {
    id: sizes[position].id,
    name: sizes[position].name,
    status: pattern.status_at(position),
  })
}
