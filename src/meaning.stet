// What the saved rows mean, for the claims on what each screen is sent. None of this is compiled,
// and it uses none of the code that it checks.
part of state

// This is none if the fact has no values. Their ids are in the order that they were entered.
pub spec fn State.saved_schedule(self, fact_id: Text, today: Date) -> Schedule? {
  opaque

  versions = @versions.all().under(fact_id).values()
  if versions.is_empty() { none } else { Schedule { versions, today } }
}

pub spec fn State.is_member(self, user_id: Text, team_id: Text) -> Bool {
  @teams.row(team_id) is some(team) and any id in team.member_ids { id == user_id }
}

pub spec fn State.edits(self, user_id: Text, page_id: Text) -> Bool {
  @pages.row(page_id) is some(page) and @is_member(user_id, page.team_id)
}

pub spec fn State.is_reader(self, user_id: Text, rank: Int) -> Bool {
  rank >= Role.staff.rank() or any team_id: Text { @is_member(user_id, team_id) }
}
