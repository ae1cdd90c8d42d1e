// Which facts appear on a page, and the value that its editors have confirmed for each.
import calls { Edit, Seen }
import time { Date }
import unicode
import server/backend { Now, Tx, User }
import ../share/standing { Standing }
import ./account
import ./facts { FactSummary }
import ./pages { PageSummary }
import ./rows { Appearance, Confirmation, Note }
import ./schedule { Schedule }
import ./state { State }

pub data ListedAppearance {
  page: PageSummary,
  spot: Note,
  shown: Text,
  standing: Standing,
  confirmed_by: Text,
  confirmed_at: Moment,
}

// It has the value that was last confirmed for the fact on its page, and how that stands today.
pub spec fn ListedAppearance.is_true_to(self, db: State, fact_id: Text, today: Date) -> Bool {
  db.appearance(@page.id, fact_id) is some(saved)
    and db.saved_schedule(fact_id, today) is some(schedule)
    and @describes(saved, schedule)
}

pub spec fn ListedAppearance.describes(self, saved: Appearance, schedule: Schedule) -> Bool {
  @shown == saved.latest.value and @standing == schedule.true_standing(@shown)
}

pub fn listed(
  db: State,
  page_id: Str,
  appearance: Appearance,
  schedule: Schedule,
) -> ListedAppearance {
  claim if succeeds {
    result.page.id == page_id and result.describes(appearance, schedule)
  }

  ListedAppearance {
    page: pages.summary(db, page_id),
    spot: appearance.spot,
    shown: appearance.latest.value,
    standing: schedule.standing(appearance.latest.value),
    confirmed_by: account.name_of(db, appearance.latest.editor_id),
    confirmed_at: appearance.latest.at,
  }
}

// `showing` is by the page's id.
pub fn all_listed(
  db: State,
  showing: Map<Text, Appearance>,
  schedule: Schedule,
) -> List<ListedAppearance> {
  claim if succeeds {
    every it in result {
      showing.get(it.page.id) is some(saved) and it.describes(saved, schedule)
    }
  }

  claim if succeeds {
    every page_id, _ in showing {
      any it in result { it.page.id == page_id }
    }
  }

  claim if db.is_whole() and every page_id, _ in showing { db.pages.row(page_id) is not none } {
    succeeds
  }

  claim if succeeds { result.all_distinct(it => it.page.id) }

  showing.map((page_id, it) => listed(db, page_id, it, schedule))
}

pub data FactOnPage { fact: FactSummary, appearance: ListedAppearance }

pub spec fn FactOnPage.is_true_to(self, db: State, page_id: Text, today: Date) -> Bool {
  opaque

  db.has_in_force(@fact.id, @fact.in_force.value, today)
    and @appearance.page.id == page_id
    and @appearance.is_true_to(db, @fact.id, today)
}

export query on_page(user: User, db: State, now: Now, page_id: Text) -> List<FactOnPage> {
  claim if succeeds {
    every it in result { it.is_true_to(db, page_id, db.calendar.today(now)) }
  }

  (viewer, today) = (db.viewer(user), db.calendar.today(now))
  var found = List<FactOnPage>()
  for fact_id, appearance in db.facts_on(viewer, page_id) {
    invariant every it in found { it.is_true_to(db, page_id, today) }

    schedule = db.schedule(viewer, fact_id, today)
    found.push(FactOnPage {
      fact: facts.summary(db, fact_id, schedule),
      appearance: listed(db, page_id, appearance, schedule),
    })
  }

  found.sorted_by(it => unicode.name_key(it.fact.name))
}

pub data PastConfirmation { fact: Text, value: Text, editor: Text, at: Moment }

// `older` is what to pass as `cursor` for the ones before these, if there are any.
pub data History { confirmations: List<PastConfirmation>, older: Text? }

export query history(user: User, db: State, page_id: Text, cursor: Text = "") -> History {
  newest = db.confirmations_on(db.viewer(user), page_id, cursor)
  confirmations = newest.items.map(it => PastConfirmation {
    fact: db.fact(it.fact_id).name,
    value: it.value,
    editor: account.name_of(db, it.editor_id),
    at: it.at,
  })

  History { confirmations, older: newest.next }
}

// The caller is one of the page's editors, and has sent a value of the fact's kind.
spec fn is_allowed(db: State, tx: Tx, page_id: Text, fact_id: Text, sent: Text) -> Bool {
  db.edits(tx.user_id, page_id)
    and db.facts.row(fact_id) is some(fact)
    and fact.kind.parse(sent) is not none
}

// What the caller sent has been saved in their name, once it's been tidied, whatever is in force.
spec fn is_recorded(
  before: State,
  after: State,
  tx: Tx,
  page_id: Text,
  fact_id: Text,
  sent: Text,
) -> Bool {
  fact = before.facts.row(fact_id) else return false
  value = fact.kind.parse(sent) else return false
  seen = Confirmation { fact_id, value, editor_id: tx.user_id, at: tx.now }
  after.has_recorded(before, page_id, seen)
}

export mutation add(
  edit db: State,
  edit tx: Tx,
  page_id: Text,
  fact_id: Text,
  value: Text,
  spot: Note = "",
) {
  claim if succeeds { is_recorded(old db, db, tx, page_id, fact_id, value) }
  claim if succeeds { db.appearance(page_id, fact_id)?.spot == spot }

  claim succeeds
    == (is_allowed(old db, tx, page_id, fact_id, value)
      and (old db).is_tracked(fact_id)
      and (old db).appearance(page_id, fact_id) is none)

  author = db.author(tx)
  _ = db.page_to_change(author, page_id)
  fact = db.fact(fact_id)
  if fact.is_retired { fail calls.invalid("Its office has retired that fact.") }
  if db.facts_on(author, page_id).has(fact_id) {
    fail calls.invalid("That fact is already listed on this page.")
  }

  db.record(edit tx, page_id, fact_id, facts.read_value(fact.kind, value), spot)
}

pub data Receipt { recorded: Text, in_force: Text }

// `value` is what the editor saw on the page. Their screen may be out of date, so it's never taken
// to mean the official value, and never refused for differing from that.
export mutation confirm(
  edit db: State,
  edit tx: Tx,
  page_id: Text,
  fact_id: Text,
  value: Text,
) -> Receipt {
  claim if succeeds { is_recorded(old db, db, tx, page_id, fact_id, value) }

  // What's in force plays no part in whether it's accepted.
  claim if (old db).is_whole() {
    succeeds
      == (is_allowed(old db, tx, page_id, fact_id, value)
        and (old db).appearance(page_id, fact_id) is not none)
  }

  claim db.appearance(page_id, fact_id)?.spot == (old db).appearance(page_id, fact_id)?.spot

  author = db.author(tx)
  spot = db.appearance_to_change(author, page_id, fact_id).spot
  recorded = facts.read_value(db.fact(fact_id).kind, value)
  db.record(edit tx, page_id, fact_id, recorded, spot)
  schedule = db.schedule(author, fact_id, db.calendar.today(tx.now))
  Receipt { recorded, in_force: schedule.in_force().value }
}

export mutation set_spot(
  edit db: State,
  edit tx: Tx,
  page_id: Text,
  fact_id: Text,
  change: Edit<Note>,
) -> Note {
  spot = change.over(db.appearance_to_change(db.author(tx), page_id, fact_id).spot)
  db.set_spot(page_id, fact_id, spot)
  spot
}

// For a page that no longer repeats the fact. `shown` is the value that it was listed with.
export mutation remove(
  edit db: State,
  edit tx: Tx,
  page_id: Text,
  fact_id: Text,
  shown: Seen<Text>,
) {
  shown.check_unchanged(db.appearance_to_change(db.author(tx), page_id, fact_id).latest.value)
  db.remove_appearance(page_id, fact_id)
}
