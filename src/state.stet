// What the server saves. rules.stet has the rules that every change follows, and access.stet says
// who may see and do what.
part access
part rules

import calls
import server/backend { User }
import server/members
import server/saved_state
import server/store
import ./calendar { Calendar }
import ./roles { Role }
import ./rows { Team, TeamIndexes, UserName }

pub type State {
  pub calendar: Calendar = Calendar {},

  // By user id. Show these to others, and not email addresses.
  pub names: store.Table<Text, UserName> = store.Table(),
  pub teams: store.Table<Text, Team, store.InMemory, TeamIndexes> = store.Table(),
}

pub State is store.Tables

pub const database = saved_state.Database<State>.new()

// Users sign in with an email address that they've shown is theirs. Their session is in a cookie.
pub const store_options: saved_state.Options = saved_state.Options {
  members: members.Options {
    token_transport: :cookie,
    names: :confirmed_emails,
    top_role: Role.admin.rank(),  // An admin who leaves can then be removed by another.
  },
}
