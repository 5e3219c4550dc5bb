// What has happened to a pattern, and what its designer and editors have said about it.
import server/backend { Tx, User }
import server/private_rows { Private }
import ./access { Found }
import ./account
import ./events { Entry, Remark }
import ./state { State }

pub type Event = events.Event
pub type Comment = Remark where not it.is_blank(), "Write a comment first."

// Two people can have the same name, so `author` doesn't tell the designer from an editor.
pub data ShownEntry { key id: Text, author: Text, is_by_designer: Bool, at: Moment, event: Event }

// `older` is what to pass as `from` for the next page, if there is one.
pub data HistoryPage { entries: List<ShownEntry>, older: Text? }

const page_size = 50

// Gives the newest entries first, if `from` is "".
export query page(user: User, db: State, id: Text, from: Text) -> HistoryPage {
  claim if succeeds {
    every shown in result.entries {
      access.saved_entry(db, id, shown.id) is some(entry)
        and shown.is_by_designer == (db.patterns.row(id)?.owner == entry.author_id)
    }
  }

  found = access.history(db, user, id, from, page_size)
  designer_id = db.patterns.read(id, stored => stored.owner)
  entries = found.items.map(((entry_id, entry)) => ShownEntry {
    id: entry_id,
    author: account.name_of(db, entry.author_id),
    is_by_designer: designer_id == entry.author_id,
    at: entry.at,
    event: entry.event,
  })

  HistoryPage { entries, older: found.next }
}

export mutation comment(user: User, edit db: State, edit tx: Tx, id: Text, text: Comment) {
  record(edit db, edit tx, access.pattern(db, user, id, :read), :commented(text.trim()))
}

pub fn record(edit db: State, edit tx: Tx, found: Found, take event: Event) {
  entry = Entry { author_id: tx.user_id, at: tx.now, event }
  db.history.insert((found.id, tx.new_id()), Private(found.designer_id, entry))
}

// Adds an entry for each event, in order.
pub fn record_each(edit db: State, edit tx: Tx, found: Found, happened: [Event]) {
  claim only_adds(old db, db, found, tx)
  claim tx.user_id == old tx.user_id and tx.role == old tx.role and tx.now == old tx.now

  for event in happened {
    invariant only_adds(old db, db, found, tx)
    invariant tx.user_id == old tx.user_id and tx.role == old tx.role and tx.now == old tx.now

    record(edit db, edit tx, found, event)
  }
}

// Whether all that has changed is new entries for this pattern, which this user made just now.
spec fn only_adds(before: State, after: State, found: Found, tx: Tx) -> Bool {
  identical(after, State { ..before, history: after.history }) and every key: (Text, Text) {
    identical(after.history.row(key), before.history.row(key))
      or (before.history.row(key) is none
        and key.0 == found.id
        and after.history.row(key) is some(stored)
        and stored.owner == found.designer_id
        and stored.read(private_rows.read_as(stored.owner)) is some(entry)
        and entry.author_id == tx.user_id
        and entry.at == tx.now)
  }
}
