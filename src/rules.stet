// The rules that every change follows, whichever mutation or job makes it. A change that broke one
// would save nothing, and each `proved require` has `stet prove` show that none does.
part of state

pub State is saved_state.Stored {
  keeps_members = true
  keeps_jobs = true
  staff_role = Role.staff.rank()

  fn rules(before: State, after: State, edit tx: Tx) {
    State { calendar, names, teams, facts: _, pages: _, versions: _ } = after
    is_staff = tx.role >= Role.staff.rank()

    only_own_name = names.all_changes(before.names, (id, _, _) => id == tx.user_id)
    tx.guard_rule("only staff can set someone else's name", only_own_name or is_staff)

    zone_by_admin = calendar == before.calendar or tx.role >= Role.admin.rank()
    kept_zone = tx.keeps_rule("only an admin sets the time zone", zone_by_admin)
    proved require kept_zone

    teams_by_staff = teams.all_changes(before.teams, (_, _, _) => is_staff)
    kept_teams = tx.keeps_rule("only staff set up teams and say who is in them", teams_by_staff)
    proved require kept_teams

    fact_rules(before, after, edit tx)
    page_rules(before, after, edit tx)
  }

  // These are checked after each change, and on all the rows when a new release starts.
  fn invariants(before: State, after: State, edit checks: saved_state.Checks) {
    fact_invariants(before, after, edit checks)
    page_invariants(before, after, edit checks)
  }
}

fn fact_rules(before: State, after: State, edit tx: Tx) {
  State { facts, versions, .. } = after
  today = before.calendar.today(tx.now)

  // The office that had a fact decides, so it can give one away, but no other can take it.
  facts_by_office = facts.all_changes(before.facts, (_, old_fact, new_fact) => {
    (old_fact else new_fact) is some(fact) and before.is_in_team(tx.user_id, fact.office_id)
  })

  kept_facts = tx.keeps_rule("only the office that owns a fact can change it", facts_by_office)
  proved require kept_facts

  values_by_office = versions.all_changes(before.versions, (key, _, _) => {
    facts.get(key.0) is some(fact) and before.is_in_team(tx.user_id, fact.office_id)
  })

  kept_values =
    tx.keeps_rule("only the office that owns a fact can change its values", values_by_office)
  proved require kept_values

  past_is_kept = versions.all_changes(before.versions, (_, old_version, new_version) => {
    match old_version {
      none => new_version is some(added) and added.starts >= today
      some(was) => was.starts > today and new_version == Version { ..was, is_withdrawn: true }
    }
  })

  kept_past = tx.keeps_rule(
    "a value is never backdated or edited, or withdrawn once it has started",
    past_is_kept,
  )
  proved require kept_past

  is_signed = versions.all_new_values(
    before.versions,
    version => (version.entered_by, version.entered_at),
    ((by_id, at)) => by_id == tx.user_id and at == tx.now,
  )
  kept_signed = tx.keeps_rule("a value says who entered it, and when", is_signed)
  proved require kept_signed
}

fn page_rules(before: State, after: State, edit tx: Tx) {
  State { pages, .. } = after

  pages_by_editors = pages.all_changes(before.pages, (_, old_page, new_page) => {
    (old_page else new_page) is some(page) and before.is_in_team(tx.user_id, page.team_id)
  })

  kept_pages = tx.keeps_rule("only a page's editors can change it", pages_by_editors)
  proved require kept_pages
}
