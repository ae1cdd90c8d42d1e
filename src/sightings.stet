// Saving what an editor has seen on many pages, in one change.
part of state

// An empty `spot` keeps the old one.
pub data Sighting { value: Value, spot: Note }

// By the page's id and the fact's, so that none comes twice.
pub type Sightings = Map<(Text, Text), Sighting>

pub fn State.record_all(edit self, edit tx: Tx, sightings: Sightings) {
  claim every key: (Text, Text) {
    if sightings.get(key) is some(it) {
      @has_sighting(old self, tx, key, it)
    } else {
      @appearances.row(key) == (old self).appearances.row(key)
    }
  }

  claim @has_grown_history(old self, sightings.size)
  claim every key: (Text, Text) {
    if @confirmations.row(key) is some(entry) and (old self).confirmations.row(key) is none {
      sightings.has((key.0, entry.fact_id))
        and @appearances.row((key.0, entry.fact_id))?.latest == entry
    }
  }

  spec before = self
  for key, sighting in sightings {
    invariant every other: (Text, Text) {
      if sightings.get(other) is some(it) and not _rest.has(other) {
        @has_sighting(before, tx, other, it)
      } else {
        @appearances.row(other) == before.appearances.row(other)
      }
    }

    invariant @has_grown_history(before, sightings.size - _rest.size())
    invariant every other: (Text, Text) {
      if @confirmations.row(other) is some(entry) and before.confirmations.row(other) is none {
        sightings.has((other.0, entry.fact_id))
          and not _rest.has((other.0, entry.fact_id))
          and @appearances.row((other.0, entry.fact_id))?.latest == entry
      }
    }

    spot: Note = if sighting.spot.is_empty() {
      @appearances.get(key)?.spot else ""
    } else {
      sighting.spot
    }

    @record(edit tx, key.0, key.1, sighting.value, spot)
  }
}

// The page is listed with that value and note in the caller's name, and its history has gained it.
pub spec fn State.has_sighting(
  self,
  before: State,
  tx: Tx,
  key: (Text, Text),
  seen: Sighting,
) -> Bool {
  latest = Confirmation { fact_id: key.1, value: seen.value, editor_id: tx.user_id, at: tx.now }
  saved = @appearances.row(key) else return false
  saved.latest == latest
    and saved.spot
      == (if seen.spot.is_empty() { before.appearances.row(key)?.spot else "" } else { seen.spot })
    and any id: Text {
      before.confirmations.row((key.0, id)) is none and @confirmations.row((key.0, id)) == latest
    }
}

// The pages' histories have this many more entries in all, and have lost none.
pub spec fn State.has_grown_history(self, before: State, count: Int) -> Bool {
  @confirmations.has_same_origin(before.confirmations)
    and @confirmations.sum(_ => 1) == before.confirmations.sum(_ => 1) + count
    and every key: (Text, Text) {
      if before.confirmations.row(key) is some(entry) { @confirmations.row(key) == entry }
    }
}

pub spec fn State.has_facts_and_teams_of(self, before: State) -> Bool {
  (every id: Text {
    @facts.row(id) == before.facts.row(id) and @teams.row(id) == before.teams.row(id)
  }) and every key: (Text, Text) { @versions.row(key) == before.versions.row(key) }
}
