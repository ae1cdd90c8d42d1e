// How the saved rows agree with one another, so that nothing is left without an owner.
part of state

// Every row that another refers to is there. A screen's query would be refused if one were missing.
pub spec fn State.is_whole(self) -> Bool {
  @facts_are_whole() and @pages_are_whole() and @appearances_are_whole() and @histories_are_whole()
}

spec fn State.facts_are_whole(self) -> Bool {
  every id: Text {
    if @facts.row(id) is some(fact) {
      @teams.row(fact.office_id)?.kind == :office and @has_any_value(id)
    }
  }
}

spec fn State.has_any_value(self, fact_id: Text) -> Bool {
  any id: Text { @versions.row((fact_id, id)) is not none }
}

spec fn State.pages_are_whole(self) -> Bool {
  every id: Text {
    if @pages.row(id) is some(page) { @teams.row(page.team_id) is not none }
  }
}

spec fn State.appearances_are_whole(self) -> Bool {
  every key: (Text, Text) {
    if @appearances.row(key) is not none {
      @pages.row(key.0) is not none and @facts.row(key.1) is not none
    }
  }
}

spec fn State.histories_are_whole(self) -> Bool {
  every key: (Text, Text) {
    if @confirmations.row(key) is some(entry) {
      @pages.row(key.0) is not none and @facts.row(entry.fact_id) is not none
    }
  }
}

pub proof fn new_register_is_whole() { claim State {}.is_whole() }

fn fact_invariants(before: State, after: State, edit checks: saved_state.Checks) {
  State { teams, facts, versions, .. } = after

  has_office =
    facts.all_new_values(before.facts, it => it.office_id, id => teams.get(id)?.kind == :office)
  kept_office = checks.keeps_rule("a fact belongs to an office", has_office)
  proved require kept_office

  offices_stay = teams.all_changes(before.teams, (id, old_team, team) => {
    old_team?.kind != :office or team?.kind == :office or facts.count_by(it => it.office, id) == 0
  })

  kept_offices = checks.keeps_rule("an office that has facts stays one", offices_stay)
  proved require kept_offices

  has_value = facts.all_changes(before.facts, (id, old_fact, _) => {
    old_fact is not none or versions.count_under(id) > 0
  })

  kept_value = checks.keeps_rule("a fact has a value", has_value)
  proved require kept_value

  // This repeats that rule for a start, whose proof can't follow a count inside a closure.
  all_have_values = before.facts.size() > 0 or after.all_facts_have_values()
  checks.guard_rule("every saved fact has a value", all_have_values)

  both_stay = facts.all_changes(before.facts, (_, _, fact) => fact is not none)
    and versions.all_changes(before.versions, (_, _, version) => version is not none)
  kept_both = checks.keeps_rule("neither a fact nor a value is ever deleted", both_stay)
  proved require kept_both
}

fn State.all_facts_have_values(self) -> Bool {
  claim if result {
    every id: Text { @facts.row(id) is none or @has_any_value(id) }
  }

  ids = @facts.all().keys()
  for done, id in ids {
    invariant every i in 0..done { @has_any_value(ids[i]) }

    if @versions.count_under(id) == 0 { return false }
  }

  true
}

fn page_invariants(before: State, after: State, edit checks: saved_state.Checks) {
  State { teams, facts, pages, appearances, confirmations, .. } = after

  has_team = pages.all_new_values(before.pages, it => it.team_id, id => teams.has(id))
  kept_team = checks.keeps_rule("a page belongs to a team", has_team)
  proved require kept_team

  teams_stay = teams.all_changes(before.teams, (id, _, team) => {
    team is not none or pages.count_by(it => it.team, id) == 0
  })

  kept_teams = checks.keeps_rule("a team that has pages isn't removed", teams_stay)
  proved require kept_teams

  both_exist = appearances.all_changes(before.appearances, (key, old_row, _) => {
    old_row is not none or (pages.has(key.0) and facts.has(key.1))
  })

  kept_both = checks.keeps_rule("only a real fact appears, and only on a real page", both_exist)
  proved require kept_both

  is_real = confirmations.all_changes(before.confirmations, (key, _, new_entry) => {
    entry = new_entry else return true
    pages.has(key.0) and facts.has(entry.fact_id)
  })

  kept_real = checks.keeps_rule("a history is of a real page and real facts", is_real)
  proved require kept_real

  nothing_left = pages.all_changes(before.pages, (id, _, page) => {
    page is not none or (appearances.count_under(id) == 0 and confirmations.count_under(id) == 0)
  })

  kept_nothing = checks.keeps_rule("a page that's removed takes its rows with it", nothing_left)
  proved require kept_nothing
}
