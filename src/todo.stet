// Each editor's list of pages to change. It's worked out on each read and never saved, so it can't
// fall behind a new value, a new day or a new colleague.
import time { Date }
import server/backend { Now, User }
import ./appearances { ListedAppearance }
import ./facts { DatedValue, FactSummary }
import ./overview { ListedFact }
import ./state { State, Viewer }
import ./teams

// Pages that have to change to one value.
pub data Task { fact: FactSummary, target: DatedValue, appearances: List<ListedAppearance> }

// `due` and `upcoming` have the earliest start first. `current` has the pages that already show
// today's value, for a screen that was asking for another until the office changed it.
pub data Todo { due: List<Task> = [], upcoming: List<Task> = [], current: List<Task> = [] }

pub fn Todo.is_empty(self) -> Bool { @due.is_empty() and @upcoming.is_empty() }

// Every one of the editor's pages that has to change is listed, under each fact that it gets wrong.
pub spec fn misses_no_page(due: [Task], db: State, editor_id: Text, today: Date) -> Bool {
  every fact_id: Text { covers(due, db, editor_id, fact_id, today) }
}

spec fn covers(due: [Task], db: State, editor_id: Text, fact_id: Text, today: Date) -> Bool {
  every page_id: Text {
    if db.edits(editor_id, page_id) and db.has_to_change(page_id, fact_id, today) {
      any task in due { task.fact.id == fact_id and task.has_page(page_id) }
    }
  }
}

spec fn Task.has_page(self, page_id: Text) -> Bool {
  any it in @appearances { it.page.id == page_id }
}

pub spec fn Task.is_for(self, db: State, editor_id: Text) -> Bool {
  every it in @appearances { db.edits(editor_id, it.page.id) }
}

// Nobody is asked to change a page that's right or that isn't theirs, or to a value that's wrong.
spec fn Task.is_needed(self, db: State, editor_id: Text, today: Date) -> Bool {
  db.has_in_force(@fact.id, @target.value, today)
    and @target == @fact.in_force
    and not @appearances.is_empty()
    and every it in @appearances {
      db.edits(editor_id, it.page.id)
        and db.has_to_change(it.page.id, @fact.id, today)
        and it.is_true_to(db, @fact.id, today)
    }
}

// The editor's page does show today's value, and is sent as current.
spec fn Task.is_done(self, db: State, editor_id: Text, today: Date) -> Bool {
  every it in @appearances {
    db.edits(editor_id, it.page.id)
      and it.standing is :current
      and it.is_true_to(db, @fact.id, today)
  }
}

pub fn for_editor(db: State, editor: Viewer, today: Date) -> Todo {
  claim if db.is_whole() { succeeds }
  claim if succeeds { misses_no_page(result.due, db, editor.id, today) }
  claim if succeeds {
    every task in result.due { task.is_needed(db, editor.id, today) }
  }

  claim if succeeds {
    every task in result.current { task.is_done(db, editor.id, today) }
  }

  claim if succeeds {
    every task in result.upcoming { task.is_for(db, editor.id) }
  }

  var todo = Todo {}
  own = db.own_appearances(editor)
  for fact_id, showing in own {
    invariant every task in todo.due { task.is_needed(db, editor.id, today) }
    invariant every task in todo.current { task.is_done(db, editor.id, today) }
    invariant every task in todo.upcoming { task.is_for(db, editor.id) }
    invariant every id: Text { _rest.has(id) or covers(todo.due, db, editor.id, id, today) }

    if db.fact(fact_id).is_retired { continue }
    schedule = db.schedule(editor, fact_id, today)
    fact = facts.summary(db, fact_id, schedule)
    listed = appearances.all_listed(db, showing, schedule)
    to_change = listed.filter(it => it.standing is not :current)
    if task_for_today(fact, to_change) is some(task) { todo.due.push(task) }
    current = listed.filter(it => it.standing is :current)
    if task_for_today(fact, current) is some(task) { todo.current.push(task) }
    todo.upcoming.append(upcoming_tasks(fact, listed))
  }

  todo.due.sort_by(it => (it.target.starts, it.fact.name[..]))
  todo.upcoming.sort_by(it => (it.target.starts, it.fact.name[..]))
  todo
}

fn task_for_today(fact: FactSummary, take listed: List<ListedAppearance>) -> Task? {
  if listed.is_empty() { return none }
  Task { fact, target: fact.in_force, appearances: listed }
}

// A page is only listed under the first upcoming value that it doesn't already show.
fn upcoming_tasks(fact: FactSummary, listed: [ListedAppearance]) -> List<Task> {
  claim every task in result {
    every it in task.appearances { listed.has(it) }
  }

  var tasks = List<Task>()
  for target in fact.upcoming {
    to_change =
      listed.filter(it => fact.upcoming.first_where(next => next.value != it.shown) == target)
    if not to_change.is_empty() { tasks.push(Task { fact, target, appearances: to_change }) }
  }

  tasks
}

// `lagging` has the facts of the user's own offices that some page still gets wrong.
pub data Home { todo: Todo, team_names: List<Text>, page_count: Int, lagging: List<ListedFact> }

// This is none for someone who is waiting to be put in a team.
export query home(user: User, db: State, now: Now) -> Home? {
  claim if db.is_whole() { succeeds }
  claim if succeeds { (result is not none) == db.is_reader(user.id, user.role) }
  claim if succeeds and result is some(sent) {
    misses_no_page(sent.todo.due, db, user.id, db.calendar.today(now))
  }

  claim if succeeds and result is some(sent) {
    every task in sent.todo.due { task.is_needed(db, user.id, db.calendar.today(now)) }
  }

  claim if succeeds and result is some(sent) {
    every task in sent.todo.current { task.is_done(db, user.id, db.calendar.today(now)) }
  }

  claim if succeeds and result is some(sent) {
    every it in sent.lagging {
      overview.are_on_display(it.values, db, it.fact.id, db.calendar.today(now))
    }
  }

  if not db.may_read(user.id, user.role) { return none }
  (viewer, today) = (db.viewer(user), db.calendar.today(now))
  own_facts = db.own_fact_ids(viewer).map(id => overview.listed_fact(db, viewer, id, today))
  Home {
    todo: for_editor(db, viewer, today),
    team_names: teams.names_for(db, viewer.id),
    page_count: db.own_page_ids(viewer).size,
    lagging: own_facts.filter(it => is_lagging(it)),
  }
}

fn is_lagging(listed: ListedFact) -> Bool {
  not listed.fact.is_retired and listed.values.any(it => it.standing is not :current)
}
