// Rule 3, for a screen that's left open while other people do anything to the fact or the page.
import calls { Seen }
import test_tabs { css }
import server/scenarios { wait }
import ../appearances
import ../campus { OnePage, one_page }
import ../main { play }

with scenarios, test_tabs

table Price  | text: Str {
  old_fee    | "£25"
  first_read | "£30"
  other      | "£35"
}

type Change =
  | enter(Price)
  | confirm(Price)
  | retire_for_a_while
  | unlist_for_a_while
  | hand_over_for_a_while

// This is long enough for an open screen to follow a change.
const a_while = 3s

fn OnePage.shown(self) -> Text {
  copy @ed.client.send(Server.appearances.on_page(@apply))[0].appearance.shown
}

fn OnePage.make(self, change: Change) {
  match change {
    :enter(price) => if @ann.fact(@fee).in_force.value != price.text {
      @ann.enter(@fee, price.text)
    }
    :confirm(price) => @ed.confirm(@apply, @fee, price.text)
    :retire_for_a_while => for is_retired in [true, false] {
      @ann.set_retired(@fee, is_retired)
      wait(a_while)
    }
    :unlist_for_a_while => {
      shown = @shown()
      @ed.client.send(Server.appearances.remove(@apply, @fee, Seen.of(shown)))
      wait(a_while)
      @ed.client.send(Server.appearances.add(@apply, @fee, shown))
    }
    :hand_over_for_a_while => {
      @ed.hand_over(@apply, @ann.team_id)
      wait(a_while)
      @ann.hand_over(@apply, @ed.team_id)
    }
  }

  wait(a_while)
}

const confirm_button = ".controls > button:not(.icon)"

test "an open screen confirms the value that it first offered, whatever has happened since" (
  is_first_screen: Bool,
  changes: [Change; 5],
) {
  set_time_limit(5m)
  play(() => {
    campus = one_page()
    campus.ann.enter(campus.fee, "£30")
    tab = campus.ed.client.open_tab(if is_first_screen { "/" } else { "/pages/{campus.apply}" })
    var is_answered = false
    for change in changes {
      campus.make(change)
      offers = tab.texts(css(confirm_button))
      expect offers.all(it => it.ends_with(" £30"))

      // The editor may have typed £30 into the page, so they have to be able to say so.
      if change is :confirm(_) { is_answered = true }
      if not is_answered { expect offers.size == 1 }
    }

    if tab.count(css(confirm_button)) == 1 {
      tab.click(css(confirm_button))
      expect campus.shown() == "£30"
    }
  })
}
