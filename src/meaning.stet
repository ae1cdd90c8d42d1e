// What the saved rows mean, for the claims on what each screen is sent. None of this is compiled,
// and it uses none of the code that it checks.
part of state

pub spec fn State.appearance(self, page_id: Text, fact_id: Text) -> Appearance? {
  @appearances.row((page_id, fact_id))
}

pub spec fn State.version(self, fact_id: Text, id: Text) -> Version? {
  @versions.row((fact_id, id))
}

// This is none if the fact has no values. Their ids are in the order that they were entered.
pub spec fn State.saved_schedule(self, fact_id: Text, today: Date) -> Schedule? {
  opaque

  versions = @versions.all().under(fact_id).values()
  if versions.is_empty() { none } else { Schedule { versions, today } }
}

pub spec fn State.is_member(self, user_id: Text, team_id: Text) -> Bool {
  @teams.row(team_id) is some(team) and any id in team.member_ids { id == user_id }
}

pub spec fn State.keeps(self, user_id: Text, fact_id: Text) -> Bool {
  @facts.row(fact_id) is some(fact) and @is_member(user_id, fact.office_id)
}

pub spec fn State.edits(self, user_id: Text, page_id: Text) -> Bool {
  @pages.row(page_id) is some(page) and @is_member(user_id, page.team_id)
}

pub spec fn State.is_reader(self, user_id: Text, rank: Int) -> Bool {
  rank >= Role.staff.rank() or any team_id: Text { @is_member(user_id, team_id) }
}

pub spec fn State.is_tracked(self, fact_id: Text) -> Bool {
  @facts.row(fact_id) is some(fact) and not fact.is_retired
}

pub spec fn State.are_tracked(self, schedules: Map<Text, Schedule>, today: Date) -> Bool {
  (every id: Text { schedules.has(id) == @is_tracked(id) })
    and every id, schedule in schedules { @saved_schedule(id, today) == schedule }
}

pub spec fn State.has_in_force(self, fact_id: Text, value: Text, today: Date) -> Bool {
  @saved_schedule(fact_id, today) is some(schedule) and schedule.has_in_force(value)
}

// The page has a fact that isn't retired, and was last seen with a value that isn't today's.
pub spec fn State.has_to_change(self, page_id: Text, fact_id: Text, today: Date) -> Bool {
  @is_tracked(fact_id)
    and @appearance(page_id, fact_id) is some(saved)
    and not @has_in_force(fact_id, saved.latest.value, today)
}

pub spec fn State.count_showing(self, fact_id: Text, value: Text) -> Int {
  @appearances.entries().count(((key, it)) => key.1 == fact_id and it.latest.value == value)
}

// A map that has just a fact's rows, by page, gives the same counts as the table does.
proof fn counts_agree(db: State, fact_id: Text, showing: Map<Text, Appearance>, value: Text) {
  require every page_id: Text { showing.get(page_id) == db.appearance(page_id, fact_id) }
  claim showing.values().count(it => it.latest.value == value) == db.count_showing(fact_id, value)

  found = showing.entry_list().filter(it => it.value.latest.value == value)
  saved =
    db.appearances.entries().filter(((key, it)) => key.1 == fact_id and it.latest.value == value)
  prove db.appearances.entries().all_distinct(row => row.0)
  prove saved.all_distinct(row => row.0)
  prove every it in found { db.appearance(it.key, fact_id) == it.value }
  prove every it in found {
    any row in db.appearances.entries() {
      row.0.0 == it.key and row.0.1 == fact_id and row.1 == it.value
    }
  }

  prove every row in saved { showing.get(row.0.0) == row.1 }
  pigeonhole(found, it => it.key, saved.map(row => row.0.0))
  pigeonhole(saved, row => row.0.0, found.map(it => it.key))
}
