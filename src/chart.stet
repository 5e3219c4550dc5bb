// The chart of which sizes are ready, in every pattern that a user can see.
import server/backend { User }
import ../share/status { Stage }
import ./access
import ./account
import ./pattern { Pattern }
import ./sheets { SizeStatus }
import ./state { State }

pub data ChartRow {
  key id: Text,
  title: Text,
  designer: Text,
  issue: Text,
  stage: Stage,
  sizes: List<SizeStatus>,
  edited_at: Moment,
}

export query rows(user: User, db: State) -> List<ChartRow> {
  claim succeeds and every row in result {
    access.may_see(db, user, row.id)
      and access.saved(db, row.id) is some(pattern)
      and sheets.shows_standing(row.sizes, row.stage, pattern)
  }

  claim succeeds and every id: Text {
    if access.may_see(db, user, id) {
      any row in result { row.id == id }
    }
  }

  // `read` leaves each pattern where it is, since a copy would have all of its rows.
  access.visible_ids(db, user).map(id => {
    db.patterns.read(id, stored => {
      row_for(db, id, stored.owner, access.open(user, stored) else never)
    }) else never
  })
}

fn row_for(db: State, id: Str, designer_id: Str, pattern: Pattern) -> ChartRow {
  sizes = sheets.statuses(pattern)
  ChartRow {
    id,
    title: pattern.details.title,
    designer: account.name_of(db, designer_id),
    issue: pattern.details.issue.trim(),
    stage: status.stage_of(sizes.map(size => size.status), pattern.is_sent),
    sizes,
    edited_at: pattern.edited_at,
  }
}
