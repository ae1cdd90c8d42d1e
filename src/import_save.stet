// Does what an import's entries say, and nothing else.
import server/backend { Tx }
import ./import_plan { Entry, NewPage, Place }
import ./rows { Page }
import ./state { Sighting, Sightings, State, Viewer }

// ## What that means

// Each entry is on its page and in its history, once. No other fact on any page has changed, and
// the only change to the pages is that the entries' new ones are there.
pub spec fn is_saved_exactly(before: State, after: State, tx: Tx, entries: [Entry]) -> Bool {
  has_each = every entry in entries {
    any page_id: Text {
      is_at(before, after, entry.place, page_id)
        and after.has_sighting(before, tx, (page_id, entry.fact_id), sighting_of(entry))
    }
  }

  has_no_other = every key: (Text, Text) {
    after.appearance(key.0, key.1) == before.appearance(key.0, key.1) or any entry in entries {
      is_at(before, after, entry.place, key.0) and entry.fact_id == key.1
    }
  }

  has_each
    and has_no_other
    and after.has_grown_history(before, entries.size)
    and has_only_new_pages(before, after, entries)
    and after.has_facts_and_teams_of(before)
}

spec fn has_only_new_pages(before: State, after: State, entries: [Entry]) -> Bool {
  every id: Text {
    after.pages.row(id) == before.pages.row(id) or any entry in entries {
      entry.place is :unregistered(page) and is_new_at(before, after, page, id)
    }
  }
}

spec fn is_at(before: State, after: State, place: Place, page_id: Text) -> Bool {
  match place {
    :registered(id, _) => id == page_id
    :unregistered(page) => is_new_at(before, after, page, page_id)
  }
}

spec fn is_new_at(before: State, after: State, page: NewPage, id: Text) -> Bool {
  before.pages.row(id) is none
    and after.pages.row(id)
      == Page { team_id: page.team_id, title: page.title, address: page.address }
}

spec fn sighting_of(entry: Entry) -> Sighting { Sighting { value: entry.value, spot: entry.spot } }

// ## Doing it

pub fn carry_out(edit db: State, edit tx: Tx, entries: [Entry]) {
  claim if succeeds { is_saved_exactly(old db, db, tx, entries) }
  claim if succeeds and (old db).is_whole() { db.is_whole() }

  editor = db.author(tx)
  new_ids = register_pages(edit db, edit tx, editor, entries)
  db.record_all(edit tx, sightings_of(db, editor, entries, new_ids))
}

fn register_pages(
  edit db: State,
  edit tx: Tx,
  editor: Viewer,
  entries: [Entry],
) -> Map<NewPage, Text> {
  claim if succeeds { has_only_new_pages(old db, db, entries) }
  claim if succeeds {
    every page, id in result { is_new_at(old db, db, page, id) }
  }

  claim if succeeds {
    every id: Text {
      db.pages.row(id) == (old db).pages.row(id) or db.edits(editor.id, id)
    }
  }

  var ids = Map<NewPage, Text>()
  for entry in entries {
    :unregistered(page) = entry.place else continue
    if ids.has(page) { continue }
    db.check_in_team(editor, page.team_id)
    id = tx.new_id()
    db.pages.insert(id, Page { team_id: page.team_id, title: page.title, address: page.address })
    ids[page] = id
  }

  ids
}

fn sightings_of(
  db: State,
  editor: Viewer,
  entries: [Entry],
  new_ids: Map<NewPage, Text>,
) -> Sightings {
  claim if succeeds { are_sightings_of(result, entries, new_ids) }
  claim if succeeds {
    every key, _ in result {
      db.edits(editor.id, key.0) and db.facts.row(key.1) is not none
    }
  }

  var sightings = Sightings()
  for done, entry in entries {
    invariant are_sightings_of(sightings, entries[..done], new_ids)
    invariant every key, _ in sightings {
      db.edits(editor.id, key.0) and db.facts.row(key.1) is not none
    }

    page_id = page_id_of(entry.place, new_ids) else panic("each new page has been registered")
    _ = db.page_to_change(editor, page_id)
    _ = db.fact(entry.fact_id)
    key = (page_id, copy entry.fact_id)
    if sightings.has(key) { panic("a plan refuses a second row for one page and fact") }
    sightings[key] = Sighting { value: entry.value, spot: entry.spot }
  }

  sightings
}

spec fn are_sightings_of(
  sightings: Sightings,
  entries: [Entry],
  new_ids: Map<NewPage, Text>,
) -> Bool {
  has_each = every entry in entries {
    page_id_of(entry.place, new_ids) is some(id)
      and sightings.get((id, entry.fact_id)) == sighting_of(entry)
  }

  has_no_other = every key, _ in sightings {
    any entry in entries {
      page_id_of(entry.place, new_ids) == key.0 and entry.fact_id == key.1
    }
  }

  has_each and has_no_other and sightings.size == entries.size
}

fn page_id_of(place: Place, new_ids: Map<NewPage, Text>) -> Text? {
  match place {
    :registered(id, _) => id
    :unregistered(page) => new_ids.get(page)
  }
}
