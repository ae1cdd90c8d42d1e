// One fact: its official value, and every value of it that's on display.
import time { Date }
import ../../share/dates
import ../../src/facts { FactSummary }
import ../../src/overview
import ../../src/university
import ./fact_display { AppearanceTable, ValuesOnDisplay }
import ./layout { Shell }
import ./standings { current_count, page_count }

view FactScreen(id: Text) at "/facts/{id}" in Shell {
  live opened = await Server.facts.one(id)
  live display = await Server.overview.of_fact(id)
  live today = await Server.university.today()
  live fact = @opened.fact

  <title>{@fact.name}</title>
  <header>
    <hgroup>
      <h1>{@fact.name}</h1>
      <p>"Kept by {@fact.office}"</p>
    </hgroup>
  </header>
  if @fact.is_retired {
    <p class="alert warning">
      "This fact is retired, so it's on nobody's list of pages to change."
    </p>
  }
  <dl class="stats">
    <OfficialValues fact={@fact} today={@today}/>
    <div>
      <dt>"Current pages"</dt>
      <dd>"{current_count(@display.values)} of {page_count(@display.values)}"</dd>
    </div>
  </dl>
  if not @opened.details.note.is_blank() { <p class="note">{@opened.details.note}</p> }
  <div class="columns">
    <ValuesOnDisplay display={@display}/>
  </div>
  if not @display.appearances.is_empty() { <AppearanceTable listed={@display.appearances}/> }
}

view OfficialValues(fact: FactSummary, today: Date) {
  <div>
    <dt>"In force today"</dt>
    <dd>{fact.in_force.value}</dd>
    <dd>"Since {dates.written(fact.in_force.starts)}"</dd>
  </div>
  if fact.upcoming.first() is some(next) {
    <div>
      <dt>"Next"</dt>
      <dd>{next.value}</dd>
      <dd>"From {dates.written(next.starts)}, {dates.relative(next.starts, today)}"</dd>
    </div>
  }
}
