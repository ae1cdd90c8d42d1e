// The web pages that teams have registered.
import calls { Edit, Seen }
import server/backend { Tx, User }
import ./addresses
import ./rows { Address, Name, Page }
import ./state { State }

pub data PageSummary { key id: Text, title: Text, address: Text, team: Text, team_id: Text }

pub fn summary(db: State, id: Str) -> PageSummary {
  Page { title, address, team_id } = db.page(id)
  PageSummary { id, title, address, team: db.team(team_id).name, team_id }
}

// What its editors can edit. Choosing another team hands the page over.
pub data PageDetails { title: Name, address: Text, team_id: Text }

fn details_of(page: Page) -> PageDetails {
  PageDetails { title: page.title, address: page.address, team_id: page.team_id }
}

pub data OpenPage { page: PageSummary, details: PageDetails, may_change: Bool }

export query one(user: User, db: State, id: Text) -> OpenPage {
  viewer = db.viewer(user)
  page = db.page(id)
  OpenPage {
    page: summary(db, id),
    details: details_of(page),
    may_change: db.is_in_team(viewer.id, page.team_id),
  }
}

export mutation register(edit db: State, edit tx: Tx, details: PageDetails) -> Text {
  db.check_in_team(db.author(tx), details.team_id)
  id = tx.new_id()
  db.pages.insert(id, checked(db, id, details))
  id
}

export mutation update(
  edit db: State,
  edit tx: Tx,
  id: Text,
  change: Edit<PageDetails>,
) -> PageDetails {
  saved = db.page_to_change(db.author(tx), id)
  page = checked(db, id, change.over(details_of(saved)))
  db.pages.put(id, page)
  db.note_handed_over(id, saved.team_id, db.calendar.today(tx.now))
  details_of(page)
}

fn checked(db: State, id: Str, details: PageDetails) -> Page {
  _ = db.team(details.team_id)
  address = read_address(details.address)
  registered = db.pages.all_with_key(it => it.address, addresses.key(address)).keys()
  if not registered.has(id) and registered.first() is some(other_id) {
    other = db.page(other_id)
    team = db.team(other.team_id).name
    fail calls.invalid("{team} has already registered that, as “{other.title}”.", field: "address")
  }

  Page { team_id: details.team_id, title: details.title, address }
}

pub fn read_address(typed: Str) -> Address {
  Address.of(addresses.parse(typed) else "")
    else fail calls.invalid("Enter the page's web address.", field: "address")
}

export mutation remove(edit db: State, edit tx: Tx, seen: Seen<PageSummary>) {
  id = seen.value.id
  _ = db.page_to_change(db.author(tx), id)
  seen.check_unchanged(summary(db, id))
  db.remove_page(id)
}
