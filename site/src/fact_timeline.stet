// Every value that a fact's office has entered.
import widgets/dialog
import widgets/relative_time { RelativeTime }
import ../../share/dates
import ../../src/versions { ListedVersion }

pub view Timeline(fact_id: Str, history: List<ListedVersion>, may_change: Bool) {
  <section>
    <h2>"Official values"</h2>
    <ol class="timeline">
      for version in history {
        <Entry fact_id={fact_id} version={version} may_change={may_change}/>
      }
    </ol>
  </section>
}

view Entry(fact_id: Str, version: ListedVersion, may_change: Bool) {
  live dated = version.dated

  action withdraw() {
    skip if running

    detail = "It won't come into force on {dates.written(@dated.starts)}."
    if await dialog.confirm("Withdraw {@dated.value}?", detail, accept: "Withdraw it") {
      await Server.versions.withdraw(fact_id, version.id)
    }
  }

  <li class="is-{version.phase.name}">
    <div class="row">
      <b>{@dated.value}</b>
      match version.phase {
        :in_force => <span class="badge success">"In force"</span>
        :upcoming => <span class="badge primary">"Upcoming"</span>
        :withdrawn => <span class="badge">"Withdrawn"</span>
        :replaced => {}
      }
      if may_change and version.phase is :upcoming {
        <button class="link end" aria-label="Withdraw {@dated.value}" on.click={withdraw()}>
          "Withdraw"
        </button>
      }
    </div>
    <p>"From {dates.written(@dated.starts)}"</p>
    if not @dated.note.is_blank() { <p class="muted">{@dated.note}</p> }
    <small class="muted">
      "Entered by {version.entered_by}, " <RelativeTime at={version.entered_at} is_past={true}/>
    </small>
  </li>
}
