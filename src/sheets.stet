// All that a pattern's screens show. The page works out the stitch counts from the design, with the
// same code that the server decides by.
import server/backend { User }
import ../share/design { Design }
import ../share/status { Stage, Status }
import ./access
import ./account
import ./pattern { Details, Pattern }
import ./state { State }

pub data SizeStatus { key id: Int, name: Text, status: Status }

pub data Sheet {
  id: Text,
  details: Details,
  designer: Text,
  design: Design,
  sizes: List<SizeStatus>,
  edited_at: Moment,
  stage: Stage,
  may_change: Bool,
}

export query one(user: User, db: State, id: Text) -> Sheet {
  found = access.pattern(db, user, id, :read)
  sizes = statuses(found.pattern)
  Sheet {
    id,
    details: found.pattern.details,
    designer: account.name_of(db, found.designer_id),
    design: found.pattern.design,
    sizes,
    edited_at: found.pattern.edited_at,
    stage: status.stage_of(sizes.map(size => size.status), found.pattern.is_sent),
    may_change: access.refusal(user, found, :change) is none,
  }
}

pub fn statuses(pattern: Pattern) -> List<SizeStatus> {
  sizes = pattern.design.sizes
  List.filled_by(sizes.size, position => SizeStatus {
    id: sizes[position].id,
    name: sizes[position].name,
    status: pattern.status_at(position),
  })
}
