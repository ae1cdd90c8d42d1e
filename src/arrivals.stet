// The pages that have joined an editor's list with no new value, and haven't been mailed to them.
// They're noted as they join, since one that's later confirmed as wrong would look the same.
part of state

// ## The ways in which a page joins a list

// Each of these is called once its change has been made.
pub fn State.note_joined(edit self, editor_id: Str, team_id: Str, today: Date) {
  for page_id in @page_ids_of(team_id) { @note_page(editor_id, page_id, today) }
}

// For someone who has accepted their invitation, or been enabled again.
pub fn State.note_reachable(edit self, editor_id: Str, today: Date) {
  for team_id in @teams.all_with_key(it => it.member, editor_id).keys() {
    @note_joined(editor_id, team_id, today)
  }
}

// The page is no news to anyone who was in its old team, which may be the one that it still has.
pub fn State.note_handed_over(edit self, page_id: Str, old_team_id: Str, today: Date) {
  for editor_id in @editor_ids(page_id) {
    if not @is_in_team(editor_id, old_team_id) { @note_page(editor_id, page_id, today) }
  }
}

pub fn State.note_brought_back(edit self, fact_id: Str, today: Date) {
  for (page_id, _) in @appearances.all_with_key(it => it.fact, fact_id).keys() {
    for editor_id in @editor_ids(page_id) {
      @note_arrival(ArrivalKey { page_id, fact_id, editor_id }, today)
    }
  }
}

fn State.note_page(edit self, editor_id: Str, page_id: Str, today: Date) {
  for (_, fact_id) in @appearances.all().under(page_id).keys() {
    @note_arrival(ArrivalKey { page_id, fact_id, editor_id }, today)
  }
}

fn State.note_arrival(edit self, key: ArrivalKey, today: Date) {
  if @is_on_list(key, today) { @arrivals.put(key.saved(), ()) }
}

// ## While it's there

// The page has to change now, or is coming up.
fn State.is_on_list(self, key: ArrivalKey, today: Date) -> Bool {
  ArrivalKey { page_id, fact_id, editor_id } = key
  shown = @appearances.get((page_id, fact_id))?.latest.value else return false
  schedule = @schedule_of(fact_id, today)
  @is_editor(editor_id, page_id)
    and @facts.get(fact_id)?.is_retired == false
    and (shown != schedule.in_force().value or schedule.upcoming().any(it => it.value != shown))
}

// Forgets those that have left the list, so that they aren't news if a confirmation puts them back.
pub fn State.forget_departed(edit self, range: store.Range<SavedArrivalKey>, today: Date) {
  for saved in @arrivals.keys_in(range) {
    if not @is_on_list(ArrivalKey(saved), today) { @arrivals.remove(saved) }
  }
}

// ## Mailing them

pub fn State.has_arrival(self, key: ArrivalKey) -> Bool { @arrivals.has(key.saved()) }

pub fn State.note_arrivals_mailed(edit self, keys: [ArrivalKey]) {
  for key in keys { @arrivals.remove(key.saved()) }
}
