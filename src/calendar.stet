// What day it is at the university, which is the same for everyone wherever their browser is.
import time { Date }
import tzdata

// `earliest` is the day on which the zone was last changed.
pub data Calendar { zone: Text = "UTC", earliest: Date = time.date(Moment.epoch()) }

pub fn Calendar.today(self, now: Moment) -> Date {
  local = @day_of(now)
  if local < @earliest { @earliest } else { local }
}

// For a moment in the past, which may be before the zone was last changed.
pub fn Calendar.day_of(self, moment: Moment) -> Date {
  zone = tzdata.load(@zone) else panic("a zone is looked up before it's saved")
  zone.to_local(moment).date
}

// Returns none if there's no such zone.
pub fn Calendar.moved_to(self, zone: Str, now: Moment) -> Calendar? {
  // Moving west never turns the date back, which would take a value out of force.
  claim if result is some(moved) { moved.today(now) >= @today(now) }

  if tzdata.load(zone) is none { return none }
  Calendar { zone, earliest: @today(now) }
}
