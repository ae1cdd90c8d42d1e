// One fact: its official value, and every value of it that's on display.
import time { Date }
import ../../share/dates
import ../../src/facts { FactSummary }
import ../../src/overview
import ../../src/teams
import ../../src/university
import ../../src/versions
import ./fact_actions { FactActions }
import ./fact_display { AppearanceTable, ValuesOnDisplay }
import ./fact_timeline { Timeline }
import ./layout { Shell }
import ./standings { current_count, page_count }

view FactScreen(id: Text) at "/facts/{id}" in Shell {
  live opened = await Server.facts.one(id)
  live display = await Server.overview.of_fact(id)
  live history = await Server.versions.history(id)
  live unreachable = await Server.teams.with_nobody_to_tell()
  live today = await Server.university.today()
  live fact = @opened.fact

  <title>{@fact.name}</title>
  <header>
    <hgroup>
      <h1>{@fact.name}</h1>
      <p>"Kept by {@fact.office}"</p>
    </hgroup>
    if @opened.may_change { <FactActions opened={@opened} today={@today}/> }
  </header>
  if @fact.is_retired {
    <p class="alert warning">
      "This fact is retired, so it's on nobody's list of pages to change."
    </p>
  }
  <dl class="stats">
    <OfficialValues fact={@fact} today={@today}/>
    <div>
      <dt>"Current pages"</dt>
      <dd>"{current_count(@display.values)} of {page_count(@display.values)}"</dd>
    </div>
  </dl>
  if not @fact.guidance.is_blank() { <p class="note">{@fact.guidance}</p> }
  <div class="columns">
    <ValuesOnDisplay display={@display}/>
    <Timeline fact_id={id} history={@history} may_change={@opened.may_change}/>
  </div>
  if not @display.appearances.is_empty() {
    <AppearanceTable listed={@display.appearances} unreachable={@unreachable}/>
  }
}

view OfficialValues(fact: FactSummary, today: Date) {
  <div>
    <dt>"In force today"</dt>
    <dd>{fact.in_force.value}</dd>
    <dd>"Since {dates.written(fact.in_force.starts)}"</dd>
  </div>
  if fact.upcoming.first() is some(next) {
    <div>
      <dt>"Next"</dt>
      <dd>{next.value}</dd>
      <dd>"From {dates.written(next.starts)}, {dates.relative(next.starts, today)}"</dd>
    </div>
  }
}
