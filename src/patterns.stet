// Starting a pattern, and listing them.
import server/backend { Tx, User }
import server/private_rows { Private }
import ../share/design { Design, Sizes }
import ./access
import ./pattern { Details, Pattern }
import ./state { State }

export query titles(user: User, db: State) -> List<Text> {
  access.visible_patterns(db, user).map(found => Text(found.pattern.details.title))
}

export mutation create(
  user: User,
  edit db: State,
  edit tx: Tx,
  details: Details,
  sizes: Sizes,
) -> Text {
  id = tx.new_id()
  db.patterns.insert(id, Private(user.id, Pattern {
    details,
    design: Design { sizes },
    edited_at: tx.now,
  }))

  id
}
