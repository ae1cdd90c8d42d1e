// What a page's editors have confirmed, newest first.
import widgets/relative_time { RelativeTime }
import ../../src/appearances { History }

pub view PageHistory(history: History, edit cursor: Text) {
  <section class="history">
    <h2>"History"</h2>
    <ol class="list">
      for i, past in history.confirmations key i {
        <li>
          <div>"{past.editor} saw " <b>{past.value}</b> " for {past.fact}"</div>
          <RelativeTime class="muted" at={past.at} is_past={true}/>
        </li>
      }
    </ol>
    <div class="row">
      if not @cursor.is_empty() {
        <button class="ghost" on.click={@cursor = ""}>"Newest"</button>
      }
      if history.older is some(older) {
        <button class="ghost end" on.click={@cursor = older}>"Older"</button>
      }
    </div>
  </section>
}
