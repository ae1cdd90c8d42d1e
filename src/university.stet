// The university's settings.
import calls { Edit }
import time { Date }
import tzdata
import server/backend { Now, Staff, User }
import ./roles
import ./state { State }

export query today(_: User, db: State, now: Now) -> Date { db.calendar.today(now) }

export query time_zone(_: User, db: State) -> Text { db.calendar.zone }

export query time_zones(staff: Staff) -> List<Text> {
  roles.check_at_least(staff.role, :admin)
  tzdata.names()
}

export mutation set_time_zone(staff: Staff, edit db: State, now: Now, zone: Edit<Text?>) -> Text? {
  claim db.calendar.today(now) >= (old db).calendar.today(now)

  roles.check_at_least(staff.role, :admin)
  chosen = zone.over(db.calendar.zone) else ""
  db.calendar =
    db.calendar.moved_to(chosen, now) else fail calls.invalid("Choose a time zone from the list.")
  chosen
}
