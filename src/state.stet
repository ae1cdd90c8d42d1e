// What the server saves. rules.stet has the rules that every change follows, and access.stet says
// who may see and do what.
part access
part arrivals
part asks
part invariants
part meaning
part rules
part sightings

import calls
import time { Date }
import server/backend { User }
import server/members { Members }
import server/saved_state { Tx }
import server/store
import ../share/values { Value }
import ./addresses
import ./calendar { Calendar }
import ./roles { Role }
import ./rows {
  Appearance, AppearanceIndexes, ArrivalKey, Ask, AskKey, Confirmation, Fact, FactIndexes,
  MailRound, Note, Page, PageIndexes, SavedArrivalKey, SavedAskKey, Team, TeamIndexes, UserName,
  Version,
}
import ./schedule { Schedule }

pub type State {
  pub calendar: Calendar = Calendar {},
  pub last_mail_round: MailRound = MailRound {},

  // By user id. When a mail of their list was last tried, whether or not it got through.
  pub last_mailed: store.Table<Text, Moment> = store.Table(),

  arrivals: store.Table<SavedArrivalKey, ()> = store.Table(),

  // By user id. Show these to others, and not email addresses.
  pub names: store.Table<Text, UserName> = store.Table(),
  pub teams: store.Table<Text, Team, store.InMemory, TeamIndexes> = store.Table(),
  pub facts: store.Table<Text, Fact, store.InMemory, FactIndexes> = store.Table(),
  pub pages: store.Table<Text, Page, store.InMemory, PageIndexes> = store.Table(),

  // A fee may be here before it's announced, so each table that holds values is private, and
  // reading it takes a Viewer.
  versions: store.Table<(Text, Text), Version> = store.Table(),  // by fact, and then as entered
  confirmations: store.Table<(Text, Text), Confirmation> = store.Table(),  // by page, likewise
  asks: store.Table<SavedAskKey, Ask> = store.Table(),

  // By page, and then by fact.
  appearances: store.Table<(Text, Text), Appearance, store.InMemory, AppearanceIndexes> =
    store.Table(),
}

pub State is store.Tables { asks as store.key_version(2, by: rows.with_last_day) }

pub const database = saved_state.Database<State>.new()

// Users sign in with an email address that they've shown is theirs. Their session is in a cookie.
pub const store_options: saved_state.Options = saved_state.Options {
  members: members.Options {
    token_transport: :cookie,
    names: :confirmed_emails,
    top_role: Role.admin.rank(),  // An admin who leaves can then be removed by another.
  },
}

// ## Writing to the private tables

pub fn State.add_version(
  edit self,
  edit tx: Tx,
  fact_id: Str,
  value: Value,
  starts: Date,
  note: Note,
) {
  claim @has_entered(old self, fact_id, Version {
    value,
    starts,
    note,
    entered_by: tx.user_id,
    entered_at: tx.now,
  })

  version = Version { value, starts, note, entered_by: tx.user_id, entered_at: tx.now }
  @versions.insert((fact_id, tx.new_id()), version)
}

// The fact has one more value than it had `before`, and no other value has changed.
pub spec fn State.has_entered(self, before: State, fact_id: Text, version: Version) -> Bool {
  any id: Text {
    before.versions.row((fact_id, id)) is none
      and @versions.row((fact_id, id)) == version
      and @versions.differs_only_at(before.versions, (fact_id, id))
  }
}

pub fn State.withdraw_version(edit self, fact_id: Str, id: Str) {
  _ = @versions.update((fact_id, id), version => { version.is_withdrawn = true })
}

// Saves that the caller has just seen `value` on a page.
pub fn State.record(edit self, edit tx: Tx, page_id: Str, fact_id: Str, value: Value, spot: Note) {
  today = @calendar.today(tx.now)
  @answer_asks(page_id, fact_id, value, today)
  @forget_departed(:under((page_id, fact_id)), today)
  latest = Confirmation { fact_id, value, editor_id: tx.user_id, at: tx.now }
  @confirmations.insert((page_id, tx.new_id()), latest)
  @appearances.put((page_id, fact_id), Appearance { spot, latest })
}

// The page is now listed as showing `seen`, and its history has one more entry, which is `seen`.
// Every other fact on every page is as it was `before`, and so is every other entry.
pub spec fn State.has_recorded(self, before: State, page_id: Text, seen: Confirmation) -> Bool {
  @appearance(page_id, seen.fact_id)?.latest == seen
    and @appearances.differs_only_at(before.appearances, (page_id, seen.fact_id))
    and any id: Text {
      before.confirmations.row((page_id, id)) is none
        and @confirmations.row((page_id, id)) == seen
        and @confirmations.differs_only_at(before.confirmations, (page_id, id))
    }
}

pub fn State.set_spot(edit self, page_id: Str, fact_id: Str, spot: Note) {
  _ = @appearances.update((page_id, fact_id), appearance => { appearance.spot = spot })
}

pub fn State.remove_appearance(edit self, page_id: Str, fact_id: Str) {
  @appearances.remove((page_id, fact_id))
}

pub fn State.remove_page(edit self, id: Str) {
  _ = @appearances.remove_range(:under(id))
  _ = @confirmations.remove_range(:under(id))
  _ = @asks.remove_range(:under(id))
  @pages.remove(id)
}
