// The values that mails have asked for, so that a page's editors can be told if one is taken back.
// Whether it has been isn't saved, since that can change at midnight, with the server down.
part of state

// Someone who follows the mail would now put a wrong value on the page. The page has been listed as
// `shown` since the ask was saved, because each confirmation removes or renews it.
fn is_taken_back(key: AskKey, ask: Ask, shown: Str, schedule: Schedule) -> Bool {
  value = key.value
  if value == schedule.in_force().value or is_on_time(key, schedule) { return false }
  started = schedule.successors(ask.position_in_force)
  if started.find_last_where(it => it == value) is some(at) { return started[at + 1..].has(shown) }

  // An upcoming value that never started was withdrawn or put off.
  ask.was_on_time or started.has(shown)
}

// The value is upcoming, and starts no later than the mail said.
fn is_on_time(key: AskKey, schedule: Schedule) -> Bool {
  schedule.next_start(key.value) is some(day) and day <= key.day
}

fn renewed(key: AskKey, ask: Ask, schedule: Schedule) -> Ask {
  Ask {
    ..ask,
    was_on_time: is_on_time(key, schedule),
    position_in_force: schedule.position_in_force(),
  }
}

// ## Asking

// Saves that an editor is being mailed these, and returns those that they hadn't been asked for.
pub fn State.note_asks(edit self, editor_id: Str, keys: [AskKey], today: Date) -> List<AskKey> {
  var first_asks = List<AskKey>()
  for key in keys {
    var editor_ids = @asks.get(key.saved())?.editor_ids else []
    if not editor_ids.has(editor_id) {
      editor_ids.push(editor_id)
      first_asks.push(key)
    }

    @asks.put(key.saved(), renewed(key, Ask { editor_ids }, @schedule_of(key.fact_id, today)))
  }

  first_asks
}

// For an editor who has been told, or whom the mail never reached.
pub fn State.leave_out_of_ask(edit self, editor_id: Str, key: AskKey) {
  var ask = @asks.get(key.saved()) else return
  ask.editor_ids.retain(it => it != editor_id)
  if ask.editor_ids.is_empty() { @asks.remove(key.saved()) } else { @asks.put(key.saved(), ask) }
}

// ## Confirming

// Call this before the confirmation is saved. An ask outlasts it if its value is still to come, or
// if the page is still wrong and an editor may yet follow the mail.
fn State.answer_asks(edit self, page_id: Str, fact_id: Str, confirmed: Str, today: Date) {
  // A later day comes first, so that it's been renewed before an earlier one is moved to it.
  for (saved, ask) in @asks.all().under((page_id, fact_id)).reversed().to_list() {
    key = AskKey(saved)
    (value, schedule) = (key.value, @schedule_of(fact_id, today))
    shown = @appearances.get((page_id, fact_id))?.latest.value
    is_off = shown is some(it) and is_taken_back(key, ask, it, schedule)
    is_unanswered =
      confirmed != schedule.in_force().value and shown is some(it) and it != value and not is_off

    if is_on_time(key, schedule) or is_unanswered {
      @asks.put(key.saved(), renewed(key, ask, schedule))
      continue
    }

    @asks.remove(key.saved())

    // That it's put off has been answered, but it could still be withdrawn.
    if is_off and schedule.next_start(value) is some(day) {
      for id in ask.editor_ids { _ = @note_asks(id, [AskKey { ..key, day }], today) }
    }
  }
}

// ## Telling

// What's been taken back on an editor's pages, and they have yet to be told of.
pub fn State.taken_back(self, editor: Viewer, today: Date) -> List<AskKey> {
  claim every key in result { @edits(editor.id, key.page_id) }

  var found = List<AskKey>()
  for page_id in @own_page_ids(editor) {
    invariant every key in found { @edits(editor.id, key.page_id) }

    keys = @asks.keys_in(:under(page_id)).map(it => AskKey(it))
    found.append(keys.filter(key => @has_to_tell(editor.id, key, today)))
  }

  found
}

fn State.has_to_tell(self, editor_id: Str, key: AskKey, today: Date) -> Bool {
  AskKey { page_id, fact_id, .. } = key
  ask = @asks.get(key.saved()) else return false
  listed = @appearances.get((page_id, fact_id)) else return false
  (ask.editor_ids.has(editor_id) or not ask.is_announced)
    and @facts.get(fact_id)?.is_retired == false
    and is_taken_back(key, ask, listed.latest.value, @schedule_of(fact_id, today))
}

// The first to be told settles who else has to be, so that nobody hears of it on joining years
// later.
pub fn State.note_told(edit self, editor_id: Str, keys: [AskKey], accounts: Members, today: Date) {
  for key in keys {
    // The office may have wanted the value again while the mail was on its way.
    if not @has_to_tell(editor_id, key, today) { continue }
    editor_ids = @editor_ids(key.page_id).filter(id => gets_mail(accounts, id))
    _ = @asks.update(key.saved(), ask => {
      if not ask.is_announced {
        ask.editor_ids.append(editor_ids.filter(id => not ask.editor_ids.has(id)))
      }

      ask.is_announced = true
    })

    @leave_out_of_ask(editor_id, key)
  }
}
