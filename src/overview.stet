// What's on display across the university, by fact and by page.
import time { Date }
import unicode
import server/backend { Now, User }
import ../share/standing { Standing }
import ./appearances { ListedAppearance }
import ./facts { FactSummary }
import ./pages { PageSummary }
import ./rows { Appearance, Page }
import ./schedule { Schedule }
import ./state { State, Viewer }

// ## One fact

pub data ShownValue { key value: Text, standing: Standing, page_count: Int }

// Each value that a page shows for the fact is there once, with its standing and its number of
// pages, and no other value is.
pub spec fn are_on_display(values: [ShownValue], db: State, fact_id: Text, today: Date) -> Bool {
  opaque

  schedule = db.saved_schedule(fact_id, today) else return false
  are_right = every it in values {
    it.page_count == db.count_showing(fact_id, it.value)
      and it.page_count > 0
      and it.standing == schedule.true_standing(it.value)
  }

  misses_none = every value: Text {
    if db.count_showing(fact_id, value) > 0 {
      any it in values { it.value == value }
    }
  }

  are_right and misses_none and values.all_distinct(it => it.value)
}

// Each page that has the fact is there once, with what it shows, and no other page is.
spec fn are_showing(listed: [ListedAppearance], db: State, fact_id: Text, today: Date) -> Bool {
  are_right = every it in listed { it.is_true_to(db, fact_id, today) }
  misses_none = every page_id: Text {
    if db.appearance(page_id, fact_id) is not none {
      any it in listed { it.page.id == page_id }
    }
  }

  are_right and misses_none and listed.all_distinct(it => it.page.id)
}

// The value in force comes first among `values`, and then the most common.
pub data Display { values: List<ShownValue>, appearances: List<ListedAppearance> }

export query of_fact(user: User, db: State, now: Now, id: Text) -> Display {
  claim if db.is_whole() and db.is_reader(user.id, user.role) and db.facts.row(id) is not none {
    succeeds
  }

  claim if succeeds {
    are_on_display(result.values, db, id, db.calendar.today(now))
  }

  claim if succeeds {
    are_showing(result.appearances, db, id, db.calendar.today(now))
  }

  viewer = db.viewer(user)
  schedule = db.schedule(viewer, id, db.calendar.today(now))
  showing = db.pages_showing(viewer, id)
  Display {
    values: shown_values(showing, schedule),
    appearances: appearances.all_listed(db, showing, schedule),
  }
}

fn shown_values(showing: Map<Text, Appearance>, schedule: Schedule) -> List<ShownValue> {
  claim result.all_distinct(it => it.value)
  claim every it in result {
    it.page_count == showing.values().count(one => one.latest.value == it.value)
      and it.page_count > 0
      and it.standing == schedule.true_standing(it.value)
  }

  claim every value: Text {
    if showing.values().count(one => one.latest.value == value) > 0 {
      any it in result { it.value == value }
    }
  }

  tally(showing.map((_, it) => Text(it.latest.value)))
    .map((value, page_count) => ShownValue {
      value,
      standing: schedule.standing(value),
      page_count,
    })
    .sorted_by(it => (it.standing is not :current, -it.page_count))
}

fn tally(shown: [Text]) -> Map<Text, Int> {
  // No value that's on display is missed, none is made up, and each page is counted once.
  claim every value: Text { (result.get(value) else 0) == shown.count(it => it == value) }
  claim every _, count in result { count > 0 }

  var counts = Map<Text, Int>()
  for value in shown { counts.get_or_insert(value, 0) += 1 }
  counts
}

// ## Every fact

pub data ListedFact { fact: FactSummary, values: List<ShownValue>, is_mine: Bool }

export query all_facts(user: User, db: State, now: Now) -> List<ListedFact> {
  claim if db.is_whole() and db.is_reader(user.id, user.role) { succeeds }
  claim if succeeds {
    every it in result {
      are_on_display(it.values, db, it.fact.id, db.calendar.today(now))
    }
  }

  claim if succeeds {
    every id: Text {
      if db.facts.row(id) is not none {
        any it in result { it.fact.id == id }
      }
    }
  }

  (viewer, today) = (db.viewer(user), db.calendar.today(now))
  ids = db.fact_ids(viewer)
  ids.map(id => listed_fact(db, viewer, id, today)).sorted_by(it => unicode.name_key(it.fact.name))
}

pub fn listed_fact(db: State, viewer: Viewer, id: Str, today: Date) -> ListedFact {
  claim if db.is_whole() and db.facts.row(id) is not none { succeeds }
  claim if succeeds {
    result.fact.id == id and are_on_display(result.values, db, id, today)
  }

  schedule = db.schedule(viewer, id, today)
  ListedFact {
    fact: facts.summary(db, id, schedule),
    values: shown_values(db.pages_showing(viewer, id), schedule),
    is_mine: db.is_in_team(viewer.id, db.fact(id).office_id),
  }
}

// ## Every page

// `standings` has one for each fact on the page, apart from those that are retired.
pub data ListedPage { page: PageSummary, standings: List<Standing>, is_mine: Bool }

// Its standings are all current exactly when none of its facts has to change.
spec fn ListedPage.is_judged_truly(self, db: State, today: Date) -> Bool {
  opaque

  (every it in @standings { it is :current })
    == every fact_id: Text { not db.has_to_change(@page.id, fact_id, today) }
}

export query all_pages(user: User, db: State, now: Now) -> List<ListedPage> {
  claim if succeeds {
    every it in result { it.is_judged_truly(db, db.calendar.today(now)) }
  }

  (viewer, today) = (db.viewer(user), db.calendar.today(now))
  schedules = db.tracked_schedules(viewer, today)
  db.all_pages(viewer).map((id, page) => listed_page(db, viewer, id, page, schedules))
}

fn listed_page(
  db: State,
  viewer: Viewer,
  id: Str,
  page: Page,
  schedules: Map<Text, Schedule>,
) -> ListedPage {
  claim every today: Date {
    if succeeds and db.are_tracked(schedules, today) { result.is_judged_truly(db, today) }
  }

  ListedPage {
    page: pages.summary(db, id),
    standings: standings(db.facts_on(viewer, id), schedules),
    is_mine: db.is_in_team(viewer.id, page.team_id),
  }
}

fn standings(on_page: Map<Text, Appearance>, schedules: Map<Text, Schedule>) -> List<Standing> {
  claim (every it in result { it is :current }) == every id, it in on_page {
    if schedules.get(id) is some(one) { one.has_in_force(it.latest.value) }
  }

  var found = List<Standing>()
  for fact_id, appearance in on_page {
    schedule = schedules.get(fact_id) else continue
    found.push(schedule.standing(appearance.latest.value))
  }

  found
}
