// Compares the list with a plain model, over random runs of entries, confirmations and days.
import calls { Seen }
import server/saved_state
import ../share/dates { march }
import ./facts { NewFact }
import ./rows { Page, Team }
import ./versions { NewValue }

type Small = Int where 0 <= it <= 2

type Step =
  | enter(price: Small, days_ahead: Small)
  | withdraw(days_ahead: Small)
  | confirm(page: Small, price: Small)
  | next_day

// The model keeps today's value, and replaces it each morning if another is waiting for that day.
data Model {
  day: Int = 0,
  official: Text = "£0",
  waiting: Map<Int, Text> = Map(),
  shown: List<Text> = ["£0", "£0", "£0"],
}

fn Model.apply(edit self, step: Step) {
  match step {
    :enter(price, 0) => @official = "£{price}"
    :enter(price, days_ahead) => @waiting[@day + days_ahead] = "£{price}"
    :withdraw(days_ahead) => _ = @waiting.swap_remove(@day + days_ahead)
    :confirm(page, price) => @shown[page] = "£{price}"
    :next_day => {
      @day += 1
      if @waiting.swap_remove(@day) is some(value) { @official = value }
    }
  }
}

fn Model.due(self) -> List<Text> {
  [0, 1, 2].filter(page => @shown[page] != @official).map(page => "{page} to {@official}")
}

fn Model.upcoming(self) -> List<Text> {
  values = @waiting.keys().sorted().filter_map(day => @waiting.get(day).map(it => copy it))
  [0, 1, 2].filter_map(
    page => values.first_where(it => it != @shown[page]).map(it => "{page} to {it}")
  )
}

// Ann's office has one fact, which is on its three pages.
data Real { db: State, fact_id: Text, now: Moment }

fn Real.new() -> Real {
  now = march(1).start_of_day()
  var db = state.empty(), tx = saved_state.fake_tx("ann", now)
  db.teams.put("office", Team { name: "Office", kind: :office, member_ids: ["ann"] })
  fact_id = facts.add(edit db, edit tx, NewFact {
    name: "Fee",
    kind: :fee,
    office_id: "office",
    value: "£0",
  })

  for id in ["0", "1", "2"] {
    db.pages.put(id, Page { team_id: "office", title: id, address: "https://uni.example/{id}" })
    appearances.add(edit db, edit tx, id, fact_id, "£0")
  }

  Real { db, fact_id, now }
}

fn Real.apply(edit self, step: Step) {
  @now += 1s
  var tx = saved_state.fake_tx("ann", @now)
  schedule = @db.schedule(@db.author(tx), @fact_id, time.date(@now))
  match step {
    :enter(price, days_ahead) => {
      seen = Seen.of(facts.summary(@db, @fact_id, schedule))
      new = NewValue { value: "£{price}", starts: time.date(@now + 24h * days_ahead) }
      versions.enter(edit @db, edit tx, seen, new)
    }
    :withdraw(days_ahead) => {
      starts = time.date(@now + 24h * days_ahead)
      at = schedule.versions.find_last_where(it => it.starts == starts) else return
      ids = @db.version_ids(@db.author(tx), @fact_id)
      versions.withdraw(edit @db, edit tx, @fact_id, ids[at])
    }
    :confirm(page, price) =>
      _ = appearances.confirm(edit @db, edit tx, "{page}", @fact_id, "£{price}")
    :next_day => @now += 24h
  }
}

fn Real.todo(self) -> Todo {
  for_editor(@db, @db.author(saved_state.fake_tx("ann", @now)), time.date(@now))
}

fn lines(tasks: [Task]) -> List<Text> {
  tasks.flat_map(task => task.appearances.map(it => "{it.page.id} to {task.target.value}")).sorted()
}

test "the list has just the pages that a plain model says have to change" (steps: List<Step>) {
  var real = Real(), model = Model {}
  for step in steps {
    // versions.tests says which entries and withdrawals are refused.
    real.apply(step) catch _ {
      expect step is :enter(_, _) | :withdraw(0)
      continue
    }

    model.apply(step)
    todo = real.todo()
    expect lines(todo.due) == model.due() and lines(todo.upcoming) == model.upcoming()
  }
}
