// The rules that every change follows, whichever mutation or job makes it. A change that broke one
// would save nothing, and each `proved require` has `stet prove` show that none does.
part of state

pub State is saved_state.Stored {
  keeps_members = true
  keeps_jobs = true
  staff_role = Role.staff.rank()

  fn rules(before: State, after: State, edit tx: Tx) {
    State {
      calendar,
      last_mail_round: _,
      last_mailed: _,
      arrivals: _,
      names,
      teams,
      facts: _,
      pages: _,
      versions: _,
      confirmations: _,
      asks: _,
      appearances: _,
    } = after

    is_staff = tx.role >= Role.staff.rank()

    only_own_name = names.all_changes(before.names, (id, _, _) => id == tx.user_id)
    tx.guard_rule("only staff can set someone else's name", only_own_name or is_staff)

    zone_by_admin = calendar == before.calendar or tx.role >= Role.admin.rank()
    kept_zone = tx.keeps_rule("only an admin sets the time zone", zone_by_admin)
    proved require kept_zone

    teams_by_staff = teams.all_changes(before.teams, (_, _, _) => is_staff)
    kept_teams = tx.keeps_rule("only staff set up teams and say who is in them", teams_by_staff)
    proved require kept_teams

    fact_rules(before, after, edit tx)
    page_rules(before, after, edit tx)
    history_rules(before, after, edit tx)
  }

  // These are checked after each change, and on all the rows when a new release starts.
  fn invariants(before: State, after: State, edit checks: saved_state.Checks) {
    fact_invariants(before, after, edit checks)
    page_invariants(before, after, edit checks)
    proved require if before.is_whole() and checks.have_passed() { after.is_whole() }
  }
}

fn fact_rules(before: State, after: State, edit tx: Tx) {
  State { facts, versions, .. } = after
  today = before.calendar.today(tx.now)

  // The office that had a fact decides, so it can give one away, but no other can take it.
  facts_by_office = facts.all_changes(before.facts, (_, old_fact, new_fact) => {
    (old_fact else new_fact) is some(fact) and before.is_in_team(tx.user_id, fact.office_id)
  })

  kept_facts = tx.keeps_rule("only the office that owns a fact can change it", facts_by_office)
  proved require kept_facts

  // A kind says how values are tidied, so after a change a page might never match again.
  kind_stays = facts.all_changes(before.facts, (_, old_fact, new_fact) => {
    old_fact is none or new_fact?.kind == old_fact?.kind
  })

  kept_kind = tx.keeps_rule("a fact keeps its kind", kind_stays)
  proved require kept_kind

  values_by_office = versions.all_changes(before.versions, (key, _, _) => {
    facts.get(key.0) is some(fact) and before.is_in_team(tx.user_id, fact.office_id)
  })

  kept_values =
    tx.keeps_rule("only the office that owns a fact can change its values", values_by_office)
  proved require kept_values

  past_is_kept = versions.all_changes(before.versions, (_, old_version, new_version) => {
    match old_version {
      none => new_version is some(added) and added.starts >= today
      some(was) => was.starts > today and new_version == Version { ..was, is_withdrawn: true }
    }
  })

  kept_past = tx.keeps_rule(
    "a value is never backdated or edited, or withdrawn once it has started",
    past_is_kept,
  )
  proved require kept_past

  // With the rule above, a fact has a value in force on every day from the one that it's added.
  starts_at_once = facts.all_changes(before.facts, (id, old_fact, _) => {
    old_fact is not none
      or versions.all().under(id).values().any(it => it.starts == today and not it.is_withdrawn)
  })

  kept_start = tx.keeps_rule("a new fact has a value that starts that day", starts_at_once)
  proved require kept_start

  is_signed = versions.all_new_values(
    before.versions,
    version => (version.entered_by, version.entered_at),
    ((by_id, at)) => by_id == tx.user_id and at == tx.now,
  )
  kept_signed = tx.keeps_rule("a value says who entered it, and when", is_signed)
  proved require kept_signed
}

fn page_rules(before: State, after: State, edit tx: Tx) {
  State { pages, appearances, confirmations, .. } = after

  pages_by_editors = pages.all_changes(before.pages, (_, old_page, new_page) => {
    (old_page else new_page) is some(page) and before.is_in_team(tx.user_id, page.team_id)
  })

  kept_pages = tx.keeps_rule("only a page's editors can change it", pages_by_editors)
  proved require kept_pages

  is_only_one = pages.all_new_values(
    before.pages,
    page => addresses.key(page.address),
    key => pages.count_by(it => it.address, key) == 1,
  )
  tx.guard_rule("no page is registered twice", is_only_one)

  shown_by_editors = appearances.all_changes(
    before.appearances,
    (key, _, _) => may_speak_for(before, after, tx.user_id, key.0),
  )
    and confirmations.all_changes(
      before.confirmations,
      (key, _, _) => may_speak_for(before, after, tx.user_id, key.0),
    )
  kept_shown = tx.keeps_rule("only a page's editors can say what it shows", shown_by_editors)
  proved require kept_shown
}

// An import registers a page and lists its facts in one change. For any other page, the team that
// had it decides.
fn may_speak_for(before: State, after: State, user_id: Str, page_id: Str) -> Bool {
  (before.pages.get(page_id) else after.pages.get(page_id)) is some(page)
    and before.is_in_team(user_id, page.team_id)
}

fn history_rules(before: State, after: State, edit tx: Tx) {
  State { pages, appearances, confirmations, .. } = after

  signature = (copy tx.user_id, tx.now)
  is_signed = confirmations.all_new_values(
    before.confirmations,
    it => (it.editor_id, it.at),
    it => it == signature,
  )
    and appearances.all_new_values(
      before.appearances,
      it => it.latest,
      it => (it.editor_id, it.at) == signature,
    )
  kept_signed = tx.keeps_rule("a confirmation says who made it, and when", is_signed)
  proved require kept_signed

  is_recorded = appearances.all_changes(before.appearances, (key, old_row, new_row) => {
    new_row is none
      or new_row?.latest == old_row?.latest
      or adds_to_history(before, after, key.0, new_row?.latest)
  })

  kept_recorded = tx.keeps_rule("each confirmation is added to its page's history", is_recorded)
  proved require kept_recorded

  is_true = confirmations.all_changes(before.confirmations, (key, _, new_entry) => {
    entry = new_entry else return true
    appearances.get((key.0, entry.fact_id))?.latest == entry
  })

  kept_true = tx.keeps_rule("a new entry in a page's history is what the page now shows", is_true)
  proved require kept_true

  history_stays = confirmations.all_changes(before.confirmations, (key, old_row, _) => {
    old_row is none or not pages.has(key.0)
  })

  kept_history = tx.keeps_rule("a page's history stays for as long as the page", history_stays)
  proved require kept_history
}

// This reads only the change's own entries, however long the history is.
fn adds_to_history(before: State, after: State, page_id: Str, seen: Confirmation?) -> Bool {
  not after.confirmations.all_changes(
    before.confirmations,
    (key, _, entry) => key.0 != page_id or entry != seen,
  )
}
