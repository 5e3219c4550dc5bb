// What the server saves, and the rules that it follows. Rows are held in memory, and each change is
// synced to a log on disk before the reply is sent.
import server/members
import server/private_rows { Private }
import server/saved_state
import server/store
import ./events { Entry }
import ./pattern { Pattern }
import ./roles { Role }
import ./rules

pub type UserName = Text
  where not it.is_blank() and it.char_count() <= 100, "Enter a name of up to 100 characters."

// A pattern is unpublished work, so it's private, as is its history. Their owner is its designer.
pub type State {
  // By user id. Show these to others, and not email addresses.
  pub names: store.Table<Text, UserName> = store.Table(),

  // The ids of those whose accounts are disabled. A query that takes the State can't read accounts,
  // and one that doesn't is run every 2 seconds for each open page. people.stet keeps this copy.
  pub disabled: store.Table<Text, ()> = store.Table(),
  pub patterns: store.Table<Text, Private<Pattern>, store.InMemory, PatternIndexes> = store.Table(),

  // By the pattern's id and then the entry's, which sorts by time.
  pub history: store.Table<(Text, Text), Private<Entry>> = store.Table(),
}

pub State is store.Tables

pub data PatternIndexes { designer: store.Index<Text>, is_sent: store.Index<Bool> }

pub PatternIndexes is store.Indexes<Text, Private<Pattern>> {
  fn add_keys(edit self, _id: Text, stored: Private<Pattern>) {
    @designer.add(stored.owner)
    @is_sent.add(stored.read_for_index(@is_sent).is_sent)
  }
}

pub const database = saved_state.Database<State>.new()

// Users sign in with an email address that they've shown is theirs. Their session is in a cookie.
pub const store_options: saved_state.Options = saved_state.Options {
  members: members.Options {
    token_transport: :cookie,
    names: :confirmed_emails,
    top_role: Role.admin.rank(),  // An admin who leaves can then be removed by another.
  },
}

pub State is saved_state.Stored {
  keeps_members = true
  keeps_jobs = true
  staff_role = Role.editor.rank()  // The lowest rank for an export that takes `Staff`.

  // This runs after every change, whichever mutation, job or sign-up made it. If a rule is broken,
  // nothing is saved.
  fn rules(before: State, after: State, edit tx: saved_state.Tx) {
    State { names, disabled, patterns, history } = after

    only_own_name = names.all_changes(before.names, (member_id, _, _) => member_id == tx.user_id)
    tx.guard_rule(
      "only an editor can set someone else's name",
      only_own_name or tx.role >= Role.editor.rank(),
    )

    follows_accounts = disabled.all_changes(before.disabled, (member_id, _, new_row) => {
      (new_row is not none) == (tx.members.get(member_id)?.disabled == true)
    })

    tx.guard_rule("the list of who is disabled follows their accounts", follows_accounts)

    by_designer = patterns.all_changes(before.patterns, (_, old_row, new_row) => {
      (some(earlier), some(later)) =
        (old_row, new_row) else return old_row?.owner == tx.user_id or new_row?.owner == tx.user_id
      earlier.owner == later.owner
        and (earlier.owner == tx.user_id or rules.is_same_work(inside(earlier), inside(later)))
    })

    kept_designers = tx.keeps_rule("only a pattern's designer can change it", by_designer)
    proved require kept_designers

    by_editor = patterns.all_changes(before.patterns, (_, old_row, new_row) => {
      later = new_row else return true
      may_decide = tx.role >= Role.editor.rank() and later.owner != tx.user_id
      editor_id: Str? = if may_decide { tx.user_id } else { none }
      earlier: read Pattern? = if old_row is some(stored) { inside(stored) } else { none }
      rules.is_decided_by(editor_id, earlier, inside(later))
    })

    kept_editors = tx.keeps_rule("only an editor decides, and not on their own pattern", by_editor)
    proved require kept_editors

    cancels_exactly = patterns.all_changes(before.patterns, (_, old_row, new_row) => {
      (some(earlier), some(later)) = (old_row, new_row) else return true
      rules.cancels_just_changed_sizes(inside(earlier), inside(later))
    })

    kept_approvals =
      tx.keeps_rule("a correction cancels just the sizes that it changes", cancels_exactly)
    proved require kept_approvals

    are_current = patterns.all_changes(before.patterns, (_, old_row, new_row) => {
      later = new_row else return true
      earlier: read Pattern? = if old_row is some(stored) { inside(stored) } else { none }
      rules.returns_are_current(earlier, inside(later))
    })

    kept_returns =
      tx.keeps_rule("a size is only returned on the instructions that it has", are_current)
    proved require kept_returns

    // A history is only removed along with its pattern.
    only_grows = history.all_changes(before.history, (key, old_entry, new_entry) => {
      added = new_entry else return not patterns.has(key.0)
      old_entry is none and inside(added).author_id == tx.user_id
    })

    kept_history = tx.keeps_rule("a history is only added to, in one's own name", only_grows)
    proved require kept_history

    // An entry with another owner would be hidden from the history, and one with another time would
    // mislead.
    by_insider = history.all_changes(before.history, (key, _, new_entry) => {
      added = new_entry else return true
      (owner, is_sent) =
        patterns.read(key.0, it => (it.owner, inside(it).is_sent)) else return false
      (owner == tx.user_id or (tx.role >= Role.editor.rank() and is_sent))
        and added.owner == owner
        and inside(added).at == tx.now
    })

    kept_entries =
      tx.keeps_rule("an entry is added now, by someone who sees its pattern", by_insider)
    proved require kept_entries

    // A change to the details has to add an entry, and any that it adds has to show that change.
    details_recorded = patterns.all_changes(before.patterns, (id, old_row, new_row) => {
      (some(earlier), some(later)) = (old_row, new_row) else return true
      if not rules.needs_details_entry(inside(earlier), inside(later)) { return true }
      (was, now) = (inside(earlier).details, inside(later).details)
      history.count_under(id) > before.history.count_under(id)
        and history.all_changes(before.history, (key, _, new_entry) => {
          added = new_entry else return true
          key.0 != id or rules.shows_details(inside(added).event, was, now)
        })
    })

    kept_details = tx.keeps_rule("the history shows each change to the details", details_recorded)
    proved require kept_details

    only_drafts = patterns.all_changes(before.patterns, (_, old_row, new_row) => {
      (some(earlier), none) = (old_row, new_row) else return true
      not inside(earlier).is_sent
    })

    kept_sent = tx.keeps_rule("only a draft is deleted", only_drafts)
    proved require kept_sent

    nothing_left = patterns.all_changes(before.patterns, (id, _, new_row) => {
      new_row is not none or history.count_under(id) == 0
    })

    kept_nothing = tx.keeps_rule("a deleted pattern leaves no history", nothing_left)
    proved require kept_nothing
  }

  // A new release also tests this on every saved pattern, with no old row, before it starts.
  fn invariants(before: State, after: State, edit checks: saved_state.Checks) {
    still_add_up = after.patterns.all_changes(before.patterns, (_, old_row, new_row) => {
      later = new_row else return true
      rules.approved_sizes_add_up(inside(later))
        or (old_row is some(earlier) and not rules.approved_sizes_add_up(inside(earlier)))
    })

    kept_counts = checks.keeps_rule("an approved size adds up", still_add_up)
    proved require kept_counts
  }
}

// The rules have to read everyone's rows.
fn inside<T>(stored: Private<T>) -> read T {
  from stored

  stored.read(private_rows.read_as(stored.owner)) else never
}
