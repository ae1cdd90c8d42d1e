// Which of a fact's values is in force, and how a value that a page shows compares with that.
import time { Date }
import ../share/standing { Standing }
import ./rows { Version }

// A fact's values in the order that they were entered, as they stand on one day.
pub data Schedule { versions: List<Version>, today: Date } where not versions.is_empty()

pub type Phase = upcoming | in_force | replaced | withdrawn

fn Schedule.has_started(self, version: Version) -> Bool {
  not version.is_withdrawn and version.starts <= @today
}

fn Schedule.is_upcoming(self, version: Version) -> Bool {
  not version.is_withdrawn and version.starts > @today
}

// A fact's first value starts on the day that it's added, as rules.stet has it. If the server's
// clock is put back past that day, it's still the one in force.
pub spec fn Schedule.is_in_force(self, at: Int) -> Bool {
  if @has_begun() { @started_last(at) } else { at == 0 }
}

// Of two values that start on one day, the second is a correction of the first.
spec fn Schedule.started_last(self, at: Int) -> Bool {
  0 <= at < @versions.size
    and not @versions[at].is_withdrawn
    and @versions[at].starts <= @today
    and every i, other in @versions {
      other.is_withdrawn
        or other.starts > @today
        or other.starts < @versions[at].starts
        or (other.starts == @versions[at].starts and i <= at)
    }
}

pub spec fn Schedule.has_in_force(self, value: Str) -> Bool {
  any at, version in @versions { @is_in_force(at) and version.value == value }
}

pub spec fn Schedule.true_standing(self, shown: Str) -> Standing {
  if @has_in_force(shown) { return :current }
  was_official = any it in @versions {
    it.value == shown and not it.is_withdrawn and it.starts <= @today
  }

  if was_official { return :outdated }
  is_announced = any it in @versions { it.value == shown and not it.is_withdrawn }
  if is_announced { :early } else { :unofficial }
}

spec fn Schedule.has_begun(self) -> Bool {
  any version in @versions { not version.is_withdrawn and version.starts <= @today }
}

pub fn Schedule.position_in_force(self) -> Size {
  claim result < @versions.size
  claim every at: Int { @is_in_force(at) == (at == result) }

  var found: Size = 0
  for at, version in @versions {
    is_latest = not @has_started(@versions[found]) or version.starts >= @versions[found].starts
    if @has_started(version) and is_latest { found = at }
  }

  found
}

pub fn Schedule.in_force(self) -> read Version { @versions[@position_in_force()] }

// Gives the soonest first.
pub fn Schedule.upcoming(self) -> List<Version> {
  @versions.filter(it => @is_upcoming(it)).sorted_by(it => it.starts)
}

pub fn Schedule.has_upcoming(self, value: Str) -> Bool {
  @versions.any(it => it.value == value and @is_upcoming(it))
}

// This is none unless the value is upcoming.
pub fn Schedule.next_start(self, value: Str) -> Date? {
  @versions.filter(it => it.value == value and @is_upcoming(it)).map(it => it.starts).min()
}

// The values that have come into force since the one at this position did, in that order.
pub fn Schedule.successors(self, at: Size) -> List<Text> {
  var later = List<Version>()
  for i, version in @versions {
    if @has_started(version) and (version.starts, i) > (@versions[at].starts, at) {
      later.push(version)
    }
  }

  later.sorted_by(it => it.starts).map(it => Text(it.value))
}

pub fn Schedule.phase(self, at: Size) -> Phase {
  if at == @position_in_force() { return :in_force }
  if @has_started(@versions[at]) { return :replaced }
  if @is_upcoming(@versions[at]) { :upcoming } else { :withdrawn }
}

pub fn Schedule.standing(self, shown: Str) -> Standing {
  claim result == @true_standing(shown)

  if shown == @in_force().value { return :current }
  if @versions.any(it => it.value == shown and @has_started(it)) { return :outdated }
  if @has_upcoming(shown) { return :early }
  :unofficial
}

// Announcing next year's fee mustn't make a page that shows this year's wrong, or the reverse.
pub proof fn announcing_changes_nothing_today(
  before: Schedule,
  after: Schedule,
  announced: Version,
) {
  require after.today == before.today and announced.starts > before.today
  require after.versions == before.versions + [announced]
  claim after.position_in_force() == before.position_in_force()
}
