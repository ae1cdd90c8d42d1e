// What a mail to an editor says. reminders.stet decides when it's sent.
import time { Date }
import ../share/dates
import ./facts { FactSummary }
import ./pages { PageSummary }
import ./roles { Role }
import ./rows { ArrivalKey, AskKey }
import ./state { State, Viewer }
import ./todo { Task, Todo }

// The pages on which a mail asked for `value`, which its office has since taken back. If it's only
// put off, `until` is the day on which it now first starts.
pub data TakenBack {
  fact: FactSummary,
  value: Text,
  until: Date?,
  pages: List<PageSummary> = [],
  asks: List<AskKey> = [],
}

// `arrivals` are the parts of the list that have joined it with no new value.
pub data Letter {
  taken_back: List<TakenBack> = [],
  list: Todo = Todo {},
  arrivals: List<ArrivalKey> = [],
}

spec fn Letter.is_only_about_pages_of(self, db: State, editor_id: Text) -> Bool {
  (every it in @taken_back { it.is_for(db, editor_id) })
    and (every it in @list.due { it.is_for(db, editor_id) })
    and (every it in @list.upcoming { it.is_for(db, editor_id) })
}

spec fn TakenBack.is_for(self, db: State, editor_id: Text) -> Bool {
  every page in @pages { db.edits(editor_id, page.id) }
}

pub fn to_editor(db: State, editor_id: Str, now: Moment) -> Letter {
  claim if succeeds {
    todo.misses_no_page(result.list.due, db, editor_id, db.calendar.today(now))
  }

  claim if succeeds { result.is_only_about_pages_of(db, editor_id) }

  claim if not db.is_reader(editor_id, Role.member.rank()) { succeeds and result == Letter {} }

  editor = db.mail_recipient(editor_id) else return Letter {}
  today = db.calendar.today(now)
  list = todo.for_editor(db, editor, today)
  Letter {
    taken_back: taken_back_for(db, editor, today),
    arrivals: arrivals_in(db, list, editor_id),
    list,
  }
}

fn taken_back_for(db: State, editor: Viewer, today: Date) -> List<TakenBack> {
  claim if succeeds {
    every it in result { it.is_for(db, editor.id) }
  }

  var by_value = Map<(Text, Text), TakenBack>()
  for key in db.asks_taken_back(editor, today) {
    invariant every _, it in by_value { it.is_for(db, editor.id) }

    AskKey { page_id, fact_id, value, .. } = key
    schedule = db.schedule(editor, fact_id, today)
    (fact, until) = (facts.summary(db, fact_id, schedule), schedule.next_start(value))
    edit found = by_value.get_or_insert((fact_id, value), TakenBack { fact, value, until })
    found.asks.push(key)

    // A page's asks come together, and it may have been given several days.
    if found.pages.last()?.id != page_id { found.pages.push(pages.summary(db, page_id)) }
  }

  by_value.values().sorted_by(it => (it.fact.name[..], it.value[..]))
}

fn arrivals_in(db: State, list: Todo, editor_id: Str) -> List<ArrivalKey> {
  (list.due + list.upcoming).flat_map(task => {
    task.appearances
      .map(it => ArrivalKey { page_id: it.page.id, fact_id: task.fact.id, editor_id })
      .filter(key => db.has_arrival(key))
  })
}

pub fn Letter.has_news(self, has_new_value: Bool) -> Bool {
  not @taken_back.is_empty() or not @arrivals.is_empty() or (has_new_value and not @list.is_empty())
}

// The day to which a value is put off counts too, even if the list has another value first.
pub fn Letter.asks(self) -> List<AskKey> {
  var keys = List<AskKey>()
  for task in @list.due + @list.upcoming {
    (fact_id, value, day) = (task.fact.id, task.target.value, task.target.starts)
    for it in task.appearances {
      keys.push(AskKey { page_id: it.page.id, fact_id, value, day })
    }
  }

  for it in @taken_back {
    day = it.until else continue
    (fact_id, value) = (it.fact.id, it.value)
    for page in it.pages { keys.push(AskKey { page_id: page.id, fact_id, value, day }) }
  }

  keys
}

pub fn Letter.asks_taken_back(self) -> List<AskKey> { @taken_back.flat_map(it => it.asks) }

pub fn Letter.subject(self) -> Text {
  if not @list.due.is_empty() { return "Pages to change now" }
  if @taken_back.is_empty() { "Changes coming to your pages" } else { "Pages to check" }
}

pub fn Letter.text(self, site_url: Href) -> Text {
  var text = ""
  for it in @taken_back { text += taken_back_paragraph(it) }
  for task in @list.due { text += task_paragraph("Now", task) }
  for task in @list.upcoming {
    text += task_paragraph("On {dates.written(task.target.starts)}", task)
  }

  "{text}An office may still correct a value.\nCheck your list, and confirm, at {site_url}\n"
}

fn taken_back_paragraph(taken_back: TakenBack) -> Text {
  TakenBack { fact, value, until, .. } = taken_back
  var text = match until {
    some(day) => "{fact.office} doesn't want {value} for {fact.name} until {dates.written(day)}. "
    none => "{fact.office} no longer wants {value} for {fact.name}. "
  }

  text += "Check that these pages show {fact.in_force.value}:\n"
  for page in taken_back.pages { text += "- {page.title}: {page.address}\n" }
  "{text}\n"
}

fn task_paragraph(when: Str, task: Task) -> Text {
  var text = "{when}, change {task.fact.name} to {task.target.value} on:\n"
  for it in task.appearances {
    text += "- {it.page.title}, which shows {it.shown}: {it.page.address}\n"
  }

  if not task.target.note.is_blank() { text += "{task.fact.office} says: {task.target.note}\n" }
  "{text}\n"
}
