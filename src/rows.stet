// The rows that the server saves, and their indexes. A form shows the message after each `where`.
import time { Date }
import unicode
import server/store
import ../share/values { Kind, Value }
import ./addresses

pub type UserName = Text
  where not it.is_blank() and it.char_count() <= 100, "Enter a name of up to 100 characters."

pub type Name = Text
  where not it.is_blank() and it.char_count() <= 120, "Enter a name of up to 120 characters."

pub type Note = Text where it.char_count() <= 500, "Keep this to 500 characters."

// ## Teams

// Only an office keeps facts. Both kinds keep pages.
pub type TeamKind = office | department

pub data Team { name: Name, kind: TeamKind, member_ids: List<Text> = [] }

pub data TeamIndexes { name: store.Index<Text>, member: store.Index<Text> }

pub TeamIndexes is store.Indexes<Text, Team> {
  fn add_keys(edit self, _id: Text, team: Team) {
    claim every id: Text {
      @member.has(id) == ((old @member).has(id) or team.member_ids.has(id))
    }

    @name.add_unique(unicode.name_key(team.name))
    for member_id in team.member_ids { @member.add(member_id) }
  }
}

// ## Facts

// A fact is retired instead of deleted, so that its history stays.
pub data Fact { office_id: Text, name: Name, kind: Kind, note: Note = "", is_retired: Bool = false }

pub data FactIndexes { office: store.Index<Text>, name: store.Index<(Text, Text)> }

pub FactIndexes is store.Indexes<Text, Fact> {
  fn add_keys(edit self, _id: Text, fact: Fact) {
    @office.add(fact.office_id)
    @name.add_unique((fact.office_id, unicode.name_key(fact.name)))
  }
}

// One official value of a fact.
pub data Version {
  value: Value,
  starts: Date,
  note: Note = "",
  entered_by: Text,
  entered_at: Moment,
  is_withdrawn: Bool = false,
}

// ## Pages

pub type Address = Text where not it.is_empty() and it.size <= 2_000

pub data Page { team_id: Text, title: Name, address: Address }

pub data PageIndexes { team: store.Index<Text>, address: store.Index<Text> }

pub PageIndexes is store.Indexes<Text, Page> {
  fn add_keys(edit self, _id: Text, page: Page) {
    @team.add(page.team_id)

    // rules.stet keeps these unique. With `add_unique`, a release that finds two saved addresses to
    // be one page wouldn't start.
    @address.add(addresses.key(page.address))
  }
}

// An editor's word for what a page showed.
pub data Confirmation { fact_id: Text, value: Value, editor_id: Text, at: Moment }

// A fact on a page. `spot` says where to find it. Whether it's current isn't saved, since that
// changes with the date.
pub data Appearance { spot: Note = "", latest: Confirmation }

pub data AppearanceIndexes { fact: store.Index<Text> }

pub AppearanceIndexes is store.Indexes<(Text, Text), Appearance> {
  fn add_keys(edit self, key: (Text, Text), _appearance: Appearance) { @fact.add(key.1) }
}

// ## Mail

// When the server last looked for news to send to editors, and what day it was then.
pub data MailRound { at: Moment = Moment.epoch(), day: Date = time.date(Moment.epoch()) }

// A value that a mail asked for on a page, and the day that it was to start. Each day has its own
// row, since one mail can take back a day and ask for another.
pub data AskKey { page_id: Text, fact_id: Text, value: Text, day: Date }

// A table can only be searched by the first parts of its key if that's a tuple.
pub type SavedAskKey = (Text, Text, Text, Date)

pub fn AskKey.new(take saved: SavedAskKey) -> AskKey {
  (page_id, fact_id, value, day) = take saved
  AskKey { page_id, fact_id, value, day }
}

pub fn AskKey.saved(self) -> SavedAskKey { (@page_id, @fact_id, @value, @day) }

// An earlier release didn't save the day, so no start is too late for what it asked.
pub fn with_last_day(key: (Text, Text, Text)) -> SavedAskKey? {
  (key.0, key.1, key.2, try Date.of(9999, 12, 31))
}

// The first two say how the fact stood when the value was last asked for, or the page was last
// confirmed.
pub data Ask {
  was_on_time: Bool = false,    // The value was upcoming, and was to start by the key's day.
  position_in_force: Size = 0,  // In the fact's schedule.
  editor_ids: List<Text>,       // Those who have yet to be told, if it's taken back.
  is_announced: Bool = false,   // Until it is, whoever edits the page has to be told too.
}

pub Ask is store.Row {
  was_on_time as "was_upcoming"
  position_in_force as "in_force"
}

// A fact on a page, and an editor whose list it has joined.
pub data ArrivalKey { page_id: Text, fact_id: Text, editor_id: Text }

pub type SavedArrivalKey = (Text, Text, Text)

pub fn ArrivalKey.new(take saved: SavedArrivalKey) -> ArrivalKey {
  (page_id, fact_id, editor_id) = take saved
  ArrivalKey { page_id, fact_id, editor_id }
}

pub fn ArrivalKey.saved(self) -> SavedArrivalKey { (@page_id, @fact_id, @editor_id) }
