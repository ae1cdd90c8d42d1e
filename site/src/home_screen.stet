// The first screen has the pages that the user has to change.
import icons { Icon }
import time { Date }
import ../../share/dates
import ../../src/overview { ListedFact }
import ../../src/todo { Home, Task }
import ../../src/university
import ./layout { Shell }
import ./offers { Offers }
import ./standings { Progress }
import ./task_cards { DueCard, UpcomingCard }
import ./welcome { SetUpSteps, WaitingForTeam }

view HomeScreen() at "/" in Shell {
  live home = await Server.todo.home()
  live today = await Server.university.today()
  var offers = Offers()

  match @home {
    none => <WaitingForTeam/>
    some(found) if found.team_names.is_empty() => <SetUpSteps/>
    some(found) => <Lists home={found} today={@today} offers={edit @offers}/>
  }
}

// With more rows than this, laying them all out would hold up a new value.
const long_list = 500

view Lists(home: Home, today: Date, edit offers: Offers) {
  live due = home.todo.due
  live overtaken = @offers.overtaken(home.todo.current)
  live upcoming = home.todo.upcoming
  live row_count = @due.sum(it => it.appearances.size) + @overtaken.sum(it => it.appearances.size)

  <title>"Pages to change"</title>
  <hgroup>
    <h1>"Pages to change"</h1>
    <p>"{home.team_names.join(", ")} · {dates.written(today)}"</p>
  </hgroup>
  <dl class="stats counts">
    <div><dt>"To change now"</dt><dd>"{count_pages(@due)}"</dd></div>
    <div><dt>"Coming up"</dt><dd>"{count_pages(@upcoming)}"</dd></div>
    <div><dt>"Your pages"</dt><dd>"{home.page_count}"</dd></div>
  </dl>
  <section class="due" class.long={@row_count > long_list}>
    <h2>"Change now"</h2>
    if home.page_count == 0 {
      <div class="empty">
        <p>
          "Register each page that repeats a fee, a date or a phone number, and you'll be told when it has to change."
        </p>
        <a class="button" href="/pages">"Go to your pages"</a>
      </div>
    } else if @due.is_empty() and @overtaken.is_empty() {
      <p class="alert success">
        <Icon name={icons.circle_check}/>"There's nothing to change today."
      </p>
    }
    for task in @due key task.fact.id {
      <DueCard task={task} today={today} offers={edit @offers}/>
    }
    for task in @overtaken key task.fact.id {
      <DueCard task={task} today={today} offers={edit @offers}/>
    }
  </section>
  if not @upcoming.is_empty() {
    <section class="upcoming">
      <h2>"Coming up"</h2>
      for task in @upcoming key "{task.fact.id} {task.target.starts}" {
        <UpcomingCard task={task} today={today}/>
      }
    </section>
  }
  if not home.lagging.is_empty() { <LaggingFacts lagging={home.lagging}/> }
}

// A page counts once, however many of its facts have to change.
fn count_pages(tasks: [Task]) -> Int {
  Set.of(tasks.flat_map(task => task.appearances.map(it => it.page.id))).size
}

view LaggingFacts(lagging: List<ListedFact>) {
  <section class="lagging">
    <h2>"Your office's facts that pages still get wrong"</h2>
    <ul class="list">
      for listed in lagging key listed.fact.id {
        <li>
          <div>
            <a class="name" href="/facts/{listed.fact.id}">{listed.fact.name}</a>
            <small>"On display: {listed.values.map(it => it.value).join(" · ")}"</small>
          </div>
          <Progress shown={listed.values}/>
        </li>
      }
    </ul>
  </section>
}
