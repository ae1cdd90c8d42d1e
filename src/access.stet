// Who may see and do what. Queries and mutations get their rows from these functions, and don't
// test the caller themselves.
part of state

// Someone who may read the register. Only this module can make one, so a query can't skip the test.
pub check Viewer { pub readonly id: Text }

// Anyone can join, so an account alone opens nothing.
pub fn State.may_read(self, user_id: Str, rank: Int) -> Bool {
  claim result == @is_reader(user_id, rank)

  @teams.count_by(it => it.member, user_id) > 0 or rank >= Role.staff.rank()
}

// The caller of a query.
pub fn State.viewer(self, user: User) -> Viewer { @let_in(user.id, user.role) }

// The caller of a mutation.
pub fn State.author(self, tx: Tx) -> Viewer { @let_in(tx.user_id, tx.role) }

// Someone who is to be mailed their own list. main.stet claims that no query can use this.
pub fn State.mail_recipient(self, id: Str) -> Viewer? {
  if @may_read(id, Role.member.rank()) { Viewer { id } } else { none }
}

// An invitation may have gone to a mistyped address, and a mail can hold a fee that's still secret.
pub fn gets_mail(accounts: Members, id: Str) -> Bool {
  accounts.get(id) is some(member) and not member.disabled and not member.invited
}

fn State.let_in(self, id: Str, rank: Int) -> Viewer {
  if not @may_read(id, rank) {
    fail calls.forbidden("You can use the register once you're in a team.")
  }

  Viewer { id }
}

// ## Teams

pub fn State.all_teams(self, _viewer: Viewer) -> Map<Text, Team> { @teams.all().to_map() }

pub fn State.teams_of(self, viewer: Viewer) -> Map<Text, Team> {
  claim every id: Text { result.has(id) == @is_member(viewer.id, id) }

  @teams.all_with_key(it => it.member, viewer.id).to_map()
}

pub fn State.team(self, id: Str) -> Team {
  @teams.get(id) else fail calls.not_found("That team has been removed.")
}

pub fn State.is_in_team(self, user_id: Str, team_id: Str) -> Bool {
  // The rules and the mutations both call this, so only this claim would notice a mistake in it.
  claim result == @is_member(user_id, team_id)

  @teams.get(team_id) is some(team) and team.member_ids.has(user_id)
}

pub fn State.check_in_team(self, viewer: Viewer, team_id: Str) {
  if not @is_in_team(viewer.id, team_id) { fail calls.forbidden("You aren't in that team.") }
}

// Staff may read the register without being in a team, but can't import into it.
pub fn State.check_in_any_team(self, viewer: Viewer) {
  if @teams_of(viewer).is_empty() { fail calls.forbidden("You have to be in a team to do that.") }
}

// ## Facts

pub fn State.fact_ids(self, _viewer: Viewer) -> List<Text> {
  claim every id: Text { result.has(id) == (@facts.row(id) is not none) }

  @facts.all().keys()
}

pub fn State.fact(self, id: Str) -> Fact {
  @facts.get(id) else fail calls.not_found("There's no such fact.")
}

pub fn State.fact_to_change(self, viewer: Viewer, id: Str) -> Fact {
  // The rules would hold if everyone were refused, so this says who is let through.
  claim succeeds == (@facts.row(id) is some(saved) and @is_in_team(viewer.id, saved.office_id))

  fact = @fact(id)
  if not @is_in_team(viewer.id, fact.office_id) {
    fail calls.forbidden("Only the office that keeps this fact can change it.")
  }

  fact
}

pub fn State.schedule(self, _viewer: Viewer, fact_id: Str, today: Date) -> Schedule {
  claim if succeeds {
    @saved_schedule(fact_id, today) == result
  } else {
    @saved_schedule(fact_id, today) is none
  }

  claim if @is_whole() and @facts.row(fact_id) is not none { succeeds }

  versions = @versions.all().under(fact_id).values()
  if versions.is_empty() { fail calls.not_found("There's no such fact.") }
  Schedule { versions, today }
}

// For keeping track of what editors have to be told, where there may be no viewer.
fn State.schedule_of(self, fact_id: Str, today: Date) -> Schedule {
  Schedule { versions: @versions.all().under(fact_id).values(), today }
}

// The schedule of each fact that isn't retired, by the fact's id.
pub fn State.tracked_schedules(self, viewer: Viewer, today: Date) -> Map<Text, Schedule> {
  claim if succeeds { @are_tracked(result, today) }

  var schedules = Map<Text, Schedule>()
  ids = @fact_ids(viewer)
  for done, id in ids {
    invariant every fact: Text {
      schedules.has(fact) == (ids[..done].has(fact) and @is_tracked(fact))
    }

    if not @fact(id).is_retired { schedules[id] = @schedule(viewer, id, today) }
  }

  schedules
}

// These are in the order of the schedule's versions.
pub fn State.version_ids(self, _viewer: Viewer, fact_id: Str) -> List<Text> {
  @versions.all().under(fact_id).map(row => row.key().1)
}

pub fn State.version_to_change(self, viewer: Viewer, fact_id: Str, id: Str) -> Version {
  _ = @fact_to_change(viewer, fact_id)
  @versions.get((fact_id, id)) else fail calls.not_found("There's no such value.")
}

// ## Pages

pub fn State.all_pages(self, _viewer: Viewer) -> Map<Text, Page> { @pages.all().to_map() }

pub fn State.page(self, id: Str) -> Page {
  @pages.get(id) else fail calls.not_found("That page isn't in the register.")
}

fn State.is_editor(self, user_id: Str, page_id: Str) -> Bool {
  @pages.get(page_id) is some(page) and @is_in_team(user_id, page.team_id)
}

fn State.editor_ids(self, page_id: Str) -> List<Text> {
  page = @pages.get(page_id) else return []
  @teams.get(page.team_id)?.member_ids else []
}

pub fn State.page_to_change(self, viewer: Viewer, id: Str) -> Page {
  claim succeeds == (@pages.row(id) is some(saved) and @is_in_team(viewer.id, saved.team_id))

  page = @page(id)
  if not @is_in_team(viewer.id, page.team_id) {
    fail calls.forbidden("Only the team that keeps this page can change it.")
  }

  page
}

// ## What pages show

// By the fact's id.
pub fn State.facts_on(self, _viewer: Viewer, page_id: Str) -> Map<Text, Appearance> {
  claim every fact_id: Text { result.get(fact_id) == @appearance(page_id, fact_id) }

  Map.of(@appearances.all().under(page_id).to_list(), ((key, appearance)) => (key.1, appearance))
}

// By the page's id.
pub fn State.pages_showing(self, _viewer: Viewer, fact_id: Str) -> Map<Text, Appearance> {
  claim every page_id: Text { result.get(page_id) == @appearance(page_id, fact_id) }
  claim every value: Text {
    result.values().count(it => it.latest.value == value) == @count_showing(fact_id, value)
  } by {
    counts_agree(self, fact_id, result, value)
  }

  found = @appearances.all_with_key(it => it.fact, fact_id).to_list()
  showing = Map.of(found, ((key, appearance)) => (key.0, appearance))
  prove every page_id: Text { showing.get(page_id) == @appearance(page_id, fact_id) }
  showing
}

const history_page_size = 10

// Gives the newest first.
pub fn State.confirmations_on(
  self,
  _viewer: Viewer,
  page_id: Str,
  cursor: Str,
) -> store.Page<Confirmation> {
  newest_first = @confirmations.all().under(page_id).reversed()
  newest_first.page(cursor, history_page_size, (_, it) => some(copy it))
}

pub fn State.appearance_to_change(self, viewer: Viewer, page_id: Str, fact_id: Str) -> Appearance {
  _ = @page_to_change(viewer, page_id)
  @appearances.get((page_id, fact_id))
    else fail calls.not_found("That fact is no longer listed on this page.")
}

// ## What belongs to a viewer's own teams

pub fn State.own_fact_ids(self, viewer: Viewer) -> List<Text> {
  claim every fact_id: Text { result.has(fact_id) == @keeps(viewer.id, fact_id) }

  @teams_of(viewer).keys().flat_map(id => @fact_ids_of(id))
}

fn State.fact_ids_of(self, office_id: Str) -> List<Text> {
  claim every fact_id: Text {
    result.has(fact_id) == (@facts.row(fact_id)?.office_id == office_id)
  }

  @facts.all_with_key(it => it.office, office_id).keys()
}

pub fn State.own_page_ids(self, viewer: Viewer) -> List<Text> {
  claim every page_id: Text { result.has(page_id) == @edits(viewer.id, page_id) }

  @teams_of(viewer).keys().flat_map(id => @page_ids_of(id))
}

fn State.page_ids_of(self, team_id: Str) -> List<Text> {
  claim every page_id: Text {
    result.has(page_id) == (@pages.row(page_id)?.team_id == team_id)
  }

  @pages.all_with_key(it => it.team, team_id).keys()
}

// By the fact's id, and then the page's.
pub fn State.own_appearances(self, viewer: Viewer) -> Map<Text, Map<Text, Appearance>> {
  claim every page_id: Text {
    every fact_id: Text {
      result.get(fact_id)?.get(page_id)
        == if @edits(viewer.id, page_id) { @appearance(page_id, fact_id) } else { none }
    }
  }

  claim if @is_whole() {
    every fact_id, _ in result { @facts.row(fact_id) is not none }
  }

  var found = Map<Text, Map<Text, Appearance>>()
  page_ids = @own_page_ids(viewer)
  for done, page_id in page_ids {
    invariant if @is_whole() {
      every fact, _ in found { @facts.row(fact) is not none }
    }

    invariant every page: Text {
      every fact: Text {
        found.get(fact)?.get(page)
          == if page_ids[..done].has(page) { @appearance(page, fact) } else { none }
      }
    }

    on_page = @facts_on(viewer, page_id)
    spec earlier = found
    for fact_id, appearance in on_page {
      invariant if @is_whole() {
        every fact, _ in found { @facts.row(fact) is not none }
      }

      invariant every page: Text {
        every fact: Text {
          if page == page_id and on_page.has(fact) and not _rest.has(fact) {
            found.get(fact)?.get(page) == on_page.get(fact)
          } else {
            found.get(fact)?.get(page) == earlier.get(fact)?.get(page)
          }
        }
      }

      found.get_or_insert(fact_id, Map())[page_id] = appearance
    }
  }

  found
}
