// The chart of which sizes are ready, in every pattern that a user can see.
import server/backend { User }
import ../share/standings { SizeStatus }
import ../share/status { Stage }
import ./access
import ./account
import ./pattern { Pattern }
import ./sheets
import ./state { State }

pub data ChartRow {
  key id: Text,
  title: Text,
  designer: Text,
  issue: Text,
  stage: Stage,
  sizes: List<SizeStatus>,
  edited_at: Moment,
}

// Whether the pattern is left off unless it's asked for: its designer is disabled, and it isn't
// ready.
spec fn is_set_aside(db: State, id: Text) -> Bool {
  db.patterns.row(id) is some(stored)
    and db.disabled.has(stored.owner)
    and access.saved(db, id) is some(pattern)
    and not (pattern.is_sent
      and every size in pattern.design.sizes { pattern.is_approved(size.id) })
}

export query rows(user: User, db: State, show_disabled: Bool = false) -> List<ChartRow> {
  claim succeeds and every row in result {
    access.may_see(db, user, row.id)
      and (show_disabled or not is_set_aside(db, row.id))
      and access.saved(db, row.id) is some(pattern)
      and sheets.shows_standing(row.sizes, row.stage, pattern)
  }

  claim succeeds and every id: Text {
    if access.may_see(db, user, id) and (show_disabled or not is_set_aside(db, id)) {
      any row in result { row.id == id }
    }
  }

  // `read` leaves each pattern where it is, since a copy would have all of its rows.
  access.visible_ids(db, user).filter_map(id => {
    db.patterns.read(id, stored => {
      pattern = access.open(user, stored) else never
      is_listed = show_disabled or not db.disabled.has(stored.owner) or pattern.is_ready()
      if is_listed { some(row_for(db, id, stored.owner, pattern)) } else { none }
    }) else never
  })
}

fn row_for(db: State, id: Str, designer_id: Str, pattern: Pattern) -> ChartRow {
  sizes = sheets.statuses(pattern)
  ChartRow {
    id,
    title: pattern.details.title,
    designer: account.name_of(db, designer_id),
    issue: pattern.details.issue.trim(),
    stage: status.stage_of(sizes.map(size => size.status), pattern.is_sent),
    sizes,
    edited_at: pattern.edited_at,
  }
}
