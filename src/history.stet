// What has happened to a pattern, and what its designer and editors have said about it.
import server/backend { Tx, User }
import server/private_rows { Private }
import ./access { Found }
import ./account
import ./events { Entry, Remark }
import ./state { State }

pub type Event = events.Event
pub type Comment = Remark where not it.is_blank(), "Write a comment first."

pub data ShownEntry { key id: Text, author: Text, at: Moment, event: Event }

// `older` is what to pass as `from` for the next page, if there is one.
pub data HistoryPage { entries: List<ShownEntry>, older: Text? }

const page_size = 50

// Gives the newest entries first, if `from` is "".
export query page(user: User, db: State, id: Text, from: Text) -> HistoryPage {
  found = access.history(db, user, id, from, page_size)
  entries = found.items.map(((entry_id, entry)) => ShownEntry {
    id: entry_id,
    author: account.name_of(db, entry.author_id),
    at: entry.at,
    event: entry.event,
  })

  HistoryPage { entries, older: found.next }
}

export mutation comment(user: User, edit db: State, edit tx: Tx, id: Text, text: Comment) {
  record(edit db, edit tx, access.pattern(db, user, id, :read), :commented(text.trim()))
}

pub fn record(edit db: State, edit tx: Tx, found: Found, take event: Event) {
  entry = Entry { author_id: tx.user_id, at: tx.now, event }
  db.history.insert((found.id, tx.new_id()), Private(found.designer_id, entry))
}
