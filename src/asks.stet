// The values that mails have asked for, so that a page's editors can be told if one is taken back.
// Whether it has been isn't saved, since that can change at midnight, with the server down.
part of state

// Rule 11: someone who follows the mail would now put a wrong value on the page. The page has been
// listed as `shown` since the ask was saved, because each confirmation drops or renews it.
fn is_taken_back(key: AskKey, ask: Ask, shown: Str, schedule: Schedule) -> Bool {
  is_still_wanted = key.value == schedule.in_force().value or is_on_time(key, schedule)
  if is_still_wanted { return false }

  started = schedule.successors(ask.position_in_force)
  was_withdrawn_or_put_off = ask.was_on_time and not started.has(key.value)

  // It doesn't count if the value that the mail asked for has started again since.
  page_became_current = after_last(started, key.value).has(shown)
  was_withdrawn_or_put_off or page_became_current
}

// This is all of them, if `value` isn't one.
fn after_last(started: [Text], value: Str) -> [Text] {
  from started

  if started.find_last_where(it => it == value) is some(at) { started[at + 1..] } else { started }
}

// The value is upcoming, and starts no later than the mail said.
fn is_on_time(key: AskKey, schedule: Schedule) -> Bool {
  schedule.next_start(key.value) is some(day) and day <= key.day
}

fn renewed(key: AskKey, ask: Ask, schedule: Schedule) -> Ask {
  Ask {
    ..ask,
    was_on_time: is_on_time(key, schedule),
    position_in_force: schedule.position_in_force(),
  }
}

// ## Asking

// Saves that an editor is being mailed these, and returns those that they hadn't been asked for.
pub fn State.note_asks(edit self, editor_id: Str, keys: [AskKey], today: Date) -> List<AskKey> {
  var first_asks = List<AskKey>()
  for key in keys {
    var editor_ids = @asks.get(key.saved())?.editor_ids else []
    if not editor_ids.has(editor_id) {
      editor_ids.push(editor_id)
      first_asks.push(key)
    }

    @asks.put(key.saved(), renewed(key, Ask { editor_ids }, @schedule_of(key.fact_id, today)))
  }

  first_asks
}

// For an editor who has been told, or whom the mail never reached.
pub fn State.leave_out_of_ask(edit self, editor_id: Str, key: AskKey) {
  var ask = @asks.get(key.saved()) else return
  ask.editor_ids.retain(it => it != editor_id)
  if ask.editor_ids.is_empty() { @asks.remove(key.saved()) } else { @asks.put(key.saved(), ask) }
}

// ## Confirming

// What a confirmation does to an ask for its page and fact.
type Answer = renew | drop | move_to(day: Date)

// `was_shown` is what the page was listed with until now. It's none if the fact was taken off.
fn answer(key: AskKey, ask: Ask, was_shown: Text?, confirmed: Str, schedule: Schedule) -> Answer {
  if is_on_time(key, schedule) { return :renew }  // It could yet be taken back.
  shown = was_shown else return :drop

  // A page that's confirmed after that is left out of the mail. If the value is only put off, it
  // could still be withdrawn, so the ask follows it to its new day.
  if is_taken_back(key, ask, shown, schedule) {
    return if schedule.next_start(key.value) is some(day) { :move_to(day) } else { :drop }
  }

  // Until the page is current, or has shown the value, an editor may yet follow the mail.
  is_settled = confirmed == schedule.in_force().value or shown == key.value
  if is_settled { :drop } else { :renew }
}

// Call this before the confirmation is saved.
fn State.answer_asks(edit self, page_id: Str, fact_id: Str, confirmed: Str, today: Date) {
  found = @asks.all().under((page_id, fact_id)).to_list()
  if found.is_empty() { return }
  schedule = @schedule_of(fact_id, today)
  was_shown = @appearances.get((page_id, fact_id))?.latest.value
  var moved = List<(AskKey, Ask)>()
  for (saved, ask) in found {
    key = AskKey(saved)
    match answer(key, ask, was_shown, confirmed, schedule) {
      :renew => @asks.put(saved, renewed(key, ask, schedule))
      :drop => @asks.remove(saved)
      :move_to(day) => {
        @asks.remove(saved)
        moved.push((AskKey { ..key, day }, ask))
      }
    }
  }

  // A new day may have an ask already, which has been answered by now, and gains these editors.
  for (key, ask) in moved {
    for editor_id in ask.editor_ids { _ = @note_asks(editor_id, [key], today) }
  }
}

// ## Telling

// What's been taken back on an editor's pages, and they have yet to be told of.
pub fn State.asks_taken_back(self, editor: Viewer, today: Date) -> List<AskKey> {
  claim every key in result { @edits(editor.id, key.page_id) }

  var found = List<AskKey>()
  for page_id in @own_page_ids(editor) {
    invariant every key in found { @edits(editor.id, key.page_id) }

    for (saved, ask) in take @asks.all().under(page_id).to_list() {
      key = AskKey(saved)
      if @has_to_tell(editor.id, key, ask, today) { found.push(key) }
    }
  }

  found
}

fn State.has_to_tell(self, editor_id: Str, key: AskKey, ask: Ask, today: Date) -> Bool {
  AskKey { page_id, fact_id, .. } = key
  listed = @appearances.get((page_id, fact_id)) else return false
  (ask.editor_ids.has(editor_id) or not ask.is_announced)
    and @facts.get(fact_id)?.is_retired == false
    and is_taken_back(key, ask, listed.latest.value, @schedule_of(fact_id, today))
}

// The first to be told settles who else has to be, so that nobody hears of it on joining years
// later.
pub fn State.note_told(edit self, editor_id: Str, keys: [AskKey], accounts: Members, today: Date) {
  for key in keys {
    var ask = @asks.get(key.saved()) else continue

    // The office may have wanted the value again while the mail was on its way.
    if not @has_to_tell(editor_id, key, ask, today) { continue }
    if not ask.is_announced {
      present_ids = @editor_ids(key.page_id).filter(id => gets_mail(accounts, id))
      ask.editor_ids.append(present_ids.filter(id => not ask.editor_ids.has(id)))
      ask.is_announced = true
      @asks.put(key.saved(), ask)
    }

    @leave_out_of_ask(editor_id, key)
  }
}
