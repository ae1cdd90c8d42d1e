// How the saved rows agree with one another, so that nothing is left without an owner.
part of state

fn fact_invariants(before: State, after: State, edit checks: saved_state.Checks) {
  State { teams, facts, versions, .. } = after

  has_office =
    facts.all_new_values(before.facts, it => it.office_id, id => teams.get(id)?.kind == :office)
  checks.guard_rule("a fact belongs to an office", has_office)

  offices_stay = teams.all_changes(before.teams, (id, _, team) => {
    team?.kind == :office or facts.count_by(it => it.office, id) == 0
  })

  checks.guard_rule("an office that has facts stays one", offices_stay)

  has_value = facts.all_changes(before.facts, (id, _, fact) => {
    fact is not none and versions.count_under(id) > 0
  })

  checks.guard_rule("a fact has a value, and is never deleted", has_value)
}

fn page_invariants(before: State, after: State, edit checks: saved_state.Checks) {
  State { teams, facts, pages, appearances, confirmations, .. } = after

  has_team = pages.all_new_values(before.pages, it => it.team_id, id => teams.has(id))
  checks.guard_rule("a page belongs to a team", has_team)

  teams_stay = teams.all_changes(before.teams, (id, _, team) => {
    team is not none or pages.count_by(it => it.team, id) == 0
  })

  checks.guard_rule("a team that has pages isn't removed", teams_stay)

  both_exist = appearances.all_changes(before.appearances, (key, _, appearance) => {
    appearance is none or (pages.has(key.0) and facts.has(key.1))
  })

  checks.guard_rule("only a real fact appears, and only on a real page", both_exist)

  nothing_left = pages.all_changes(before.pages, (id, _, page) => {
    page is not none or (appearances.count_under(id) == 0 and confirmations.count_under(id) == 0)
  })

  checks.guard_rule("a page that's removed takes its rows with it", nothing_left)
}
