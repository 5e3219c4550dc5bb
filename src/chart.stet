// The chart of which sizes are ready, in every pattern that a user can see.
import server/backend { User }
import ../share/status { Stage }
import ./access
import ./account
import ./sheets { SizeStatus }
import ./state { State }

pub data ChartRow {
  key id: Text,
  title: Text,
  designer: Text,
  issue: Text,
  stage: Stage,
  sizes: List<SizeStatus>,
  edited_at: Moment,
}

export query rows(user: User, db: State) -> List<ChartRow> {
  claim succeeds and every row in result {
    access.may_see(db, user, row.id)
      and access.saved(db, row.id) is some(pattern)
      and sheets.shows_standing(row.sizes, row.stage, pattern)
  }

  claim succeeds and every id: Text {
    if access.may_see(db, user, id) {
      any row in result { row.id == id }
    }
  }

  access.visible_patterns(db, user).map(found => {
    pattern = found.pattern
    sizes = sheets.statuses(pattern)
    ChartRow {
      id: found.id,
      title: pattern.details.title,
      designer: account.name_of(db, found.designer_id),
      issue: pattern.details.issue.trim(),
      stage: status.stage_of(sizes.map(size => size.status), pattern.is_sent),
      sizes,
      edited_at: pattern.edited_at,
    }
  })
}
