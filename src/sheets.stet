// All that a pattern's screens show. The page works out the stitch counts from the design, with the
// same code that the server decides by.
import server/backend { User }
import ../share/design { Design }
import ../share/instructions { Instructions }
import ../share/status { Stage, Status, Verdict }
import ./access
import ./account
import ./pattern { Details, Pattern, Review }
import ./state { State }

pub data SizeStatus { key id: Int, name: Text, status: Status }

// `outdated` has the instructions that were decided on, if they've been corrected since.
pub data ShownReview {
  size_id: Int,
  verdict: Verdict,
  note: Text,
  editor: Text,
  decided_at: Moment,
  outdated: Instructions?,
}

pub data Sheet {
  id: Text,
  details: Details,
  designer: Text,
  design: Design,
  sizes: List<SizeStatus>,
  reviews: List<ShownReview>,
  edited_at: Moment,
  stage: Stage,
  may_change: Bool,
  may_decide: Bool,
}

export query one(user: User, db: State, id: Text) -> Sheet {
  found = access.pattern(db, user, id, :read)
  sizes = statuses(found.pattern)
  Sheet {
    id,
    details: found.pattern.details,
    designer: account.name_of(db, found.designer_id),
    design: found.pattern.design,
    sizes,
    reviews: found.pattern.reviews.map((size_id, review) => shown(db, size_id, review)),
    edited_at: found.pattern.edited_at,
    stage: status.stage_of(sizes.map(size => size.status), found.pattern.is_sent),
    may_change: access.refusal(user, found, :change) is none,
    may_decide: access.refusal(user, found, :decide) is none,
  }
}

fn shown(db: State, size_id: Int, review: Review) -> ShownReview {
  decision = review.decision
  ShownReview {
    size_id,
    verdict: decision.verdict,
    note: decision.note,
    editor: account.name_of(db, decision.editor_id),
    decided_at: decision.decided_at,
    outdated: if review.is_outdated { decision.instructions } else { none },
  }
}

pub fn statuses(pattern: Pattern) -> List<SizeStatus> {
  sizes = pattern.design.sizes
  List.filled_by(sizes.size, position => SizeStatus {
    id: sizes[position].id,
    name: sizes[position].name,
    status: pattern.status_at(position),
  })
}
