// The rules that every change follows, whichever mutation or job makes it. A change that broke one
// would save nothing, and each `proved require` has `stet prove` show that none does.
part of state

pub State is saved_state.Stored {
  keeps_members = true
  keeps_jobs = true
  staff_role = Role.staff.rank()

  fn rules(before: State, after: State, edit tx: saved_state.Tx) {
    State { calendar, names, teams } = after
    is_staff = tx.role >= Role.staff.rank()

    only_own_name = names.all_changes(before.names, (id, _, _) => id == tx.user_id)
    tx.guard_rule("only staff can set someone else's name", only_own_name or is_staff)

    zone_by_admin = calendar == before.calendar or tx.role >= Role.admin.rank()
    kept_zone = tx.keeps_rule("only an admin sets the time zone", zone_by_admin)
    proved require kept_zone

    teams_by_staff = teams.all_changes(before.teams, (_, _, _) => is_staff)
    kept_teams = tx.keeps_rule("only staff set up teams and say who is in them", teams_by_staff)
    proved require kept_teams
  }
}
