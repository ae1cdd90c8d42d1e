// What the server saves. rules.stet has the rules that every change follows, and access.stet says
// who may see and do what.
part access
part invariants
part rules

import calls
import time { Date }
import server/backend { User }
import server/members
import server/saved_state { Tx }
import server/store
import ../share/values { Value }
import ./calendar { Calendar }
import ./roles { Role }
import ./rows { Fact, FactIndexes, Note, Page, PageIndexes, Team, TeamIndexes, UserName, Version }
import ./schedule { Schedule }

pub type State {
  pub calendar: Calendar = Calendar {},

  // By user id. Show these to others, and not email addresses.
  pub names: store.Table<Text, UserName> = store.Table(),
  pub teams: store.Table<Text, Team, store.InMemory, TeamIndexes> = store.Table(),
  pub facts: store.Table<Text, Fact, store.InMemory, FactIndexes> = store.Table(),
  pub pages: store.Table<Text, Page, store.InMemory, PageIndexes> = store.Table(),

  // A fee may be here before it's announced, so each table that holds values is private, and
  // reading it takes a Viewer.
  versions: store.Table<(Text, Text), Version> = store.Table(),  // by fact, and then as entered
}

pub State is store.Tables

pub const database = saved_state.Database<State>.new()

// Users sign in with an email address that they've shown is theirs. Their session is in a cookie.
pub const store_options: saved_state.Options = saved_state.Options {
  members: members.Options {
    token_transport: :cookie,
    names: :confirmed_emails,
    top_role: Role.admin.rank(),  // An admin who leaves can then be removed by another.
  },
}

// ## Writing to the private tables

pub fn State.add_version(
  edit self,
  edit tx: Tx,
  fact_id: Str,
  value: Value,
  starts: Date,
  note: Note,
) {
  version = Version { value, starts, note, entered_by: tx.user_id, entered_at: tx.now }
  @versions.insert((fact_id, tx.new_id()), version)
}

pub fn State.withdraw_version(edit self, fact_id: Str, id: Str) {
  _ = @versions.update((fact_id, id), version => { version.is_withdrawn = true })
}
