// A card for each value that an editor has to put on some of their pages.
import icons { Icon }
import time { Date }
import widgets/toasts
import ../../share/dates
import ../../src/todo { Task }
import ./appearance_row { AppearanceRow }
import ./offers { Offers }
import ./page_links { SiteLink }

pub view DueCard(task: Task, today: Date, edit offers: Offers) {
  live in_force = task.fact.in_force.value

  <article class="card task">
    <TaskHeader task={task} today={today}/>
    if task.appearances.any(row => @offers.value(task.fact, row) != @in_force) {
      <button
        class="switch-all"
        aria-label="Switch all to {@in_force}: {task.fact.name}"
        on.click={for row in task.appearances { @offers.switch(task.fact, row) }}
      >
        "Switch all to {@in_force}"
      </button>
    }
    <ul class="list">
      for appearance in task.appearances key appearance.page.id {
        <AppearanceRow
          fact={task.fact}
          appearance={appearance}
          may_confirm={true}
          offers={edit @offers}
        >
          <a class="name" href="/pages/{appearance.page.id}">{appearance.page.title}</a>
          <small><SiteLink address={appearance.page.address}/></small>
        </AppearanceRow>
      }
    </ul>
  </article>
}

// This has no buttons to confirm with, since a page that's changed early is wrong.
pub view UpcomingCard(task: Task, today: Date) {
  <article class="card task">
    <TaskHeader task={task} today={today}/>
    <ul class="page-chips">
      for appearance in task.appearances key appearance.page.id {
        <li><a href="/pages/{appearance.page.id}">{appearance.page.title}</a></li>
      }
    </ul>
  </article>
}

view TaskHeader(task: Task, today: Date) {
  live starts = task.target.starts
  live verb = if @starts > today { "Starts" } else { "Started" }

  <header>
    <hgroup>
      <h3><a class="name" href="/facts/{task.fact.id}">{task.fact.name}</a></h3>
      <p>
        "{task.fact.office} · {@verb} {dates.relative(@starts, today)}, {dates.written(@starts)}"
      </p>
    </hgroup>
    <div class="row target">
      <span class="muted">"Change to"</span>
      <strong>{task.target.value}</strong>
      <button
        class="ghost icon"
        aria-label="Copy {task.target.value}"
        data-tip="Copy"
        on.click={await copy_value(task.target.value)}
      >
        <Icon name={icons.clipboard_copy}/>
      </button>
    </div>
  </header>
  if not task.fact.guidance.is_blank() { <p class="note">{task.fact.guidance}</p> }
  if not task.target.note.is_blank() { <p class="note">{task.target.note}</p> }
}

fn copy_value(value: Text) {
  if await Clipboard.write(value) {
    toasts.show("Copied {value}.")
  } else {
    toasts.show("Your browser wouldn't copy it.", kind: :error)
  }
}
