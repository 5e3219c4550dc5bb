// What the server saves, and the rules that it follows. Rows are held in memory, and each change is
// synced to a log on disk before the reply is sent.
import server/members
import server/private_rows { Private }
import server/saved_state
import server/store
import ./pattern { Pattern }
import ./roles { Role }

pub type UserName = Text
  where not it.is_blank() and it.char_count() <= 100, "Enter a name of up to 100 characters."

// A pattern is unpublished work, so it's private. Its owner is its designer.
pub type State {
  // By user id. Show these to others, and not email addresses.
  pub names: store.Table<Text, UserName> = store.Table(),
  pub patterns: store.Table<Text, Private<Pattern>, store.InMemory, PatternIndexes> = store.Table(),
}

pub State is store.Tables

pub data PatternIndexes { designer: store.Index<Text> }

pub PatternIndexes is store.Indexes<Text, Private<Pattern>> {
  fn add_keys(edit self, _id: Text, stored: Private<Pattern>) { @designer.add(stored.owner) }
}

pub const database = saved_state.Database<State>.new()

// Users sign in with an email address that they've shown is theirs. Their session is in a cookie.
pub const store_options: saved_state.Options = saved_state.Options {
  members: members.Options {
    token_transport: :cookie,
    names: :confirmed_emails,
    top_role: Role.admin.rank(),  // An admin who leaves can then be removed by another.
  },
}

pub State is saved_state.Stored {
  keeps_members = true
  keeps_jobs = true
  staff_role = Role.editor.rank()  // The lowest rank for an export that takes `Staff`.

  // This runs after every change, whichever mutation, job or sign-up made it. If a rule is broken,
  // nothing is saved.
  fn rules(before: State, after: State, edit tx: saved_state.Tx) {
    State { names, patterns } = after

    only_own_name = names.all_changes(before.names, (member_id, _, _) => member_id == tx.user_id)
    tx.guard_rule(
      "only an editor can set someone else's name",
      only_own_name or tx.role >= Role.editor.rank(),
    )

    by_designer = patterns.all_old_rows(before.patterns, stored => stored.owner == tx.user_id)
      and patterns.all_new_values(before.patterns, stored => stored.owner, id => id == tx.user_id)
    tx.guard_rule("only a pattern's designer can change it", by_designer)
  }
}
