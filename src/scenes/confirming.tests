// Confirming what a page shows, from screens that are fresh, old and cut off.
import test_tabs { css }
import server/scenarios { becomes_true, wait }
import ../appearances
import ../campus { OnePage, history_of, one_page }
import ../main { play }
import ./screens { readings }

with scenarios, test_tabs

test "an editor confirms the new value, and the page is current" {
  play(() => {
    OnePage { ann, ed, fee, apply } = one_page()
    ann.enter(fee, "£30")
    tab = ed.colleague("eve").client.open_tab("/pages/{apply}")
    tab.click("It now shows £30: Fee on Apply")
    expect tab.is_visible("Recorded that “Apply” shows £30.")
    expect tab.texts(css(".reading")) == ["Shows £30 Current Confirmed by eve, now"]
    expect tab.texts(css(".history li div")) == ["eve saw £30 for Fee", "ed saw £25 for Fee"]
  })
}

test "a button keeps the value that the editor read before they went away" {
  play(() => {
    OnePage { ann, ed, fee, apply } = one_page()
    ann.enter(fee, "£30")
    tab = ed.client.open_tab("/pages/{apply}")
    tab.hide()
    ann.enter(fee, "£35")
    tab.show()
    wait(1s)
    expect tab.is_visible("The official value changed from £30 to £35 while this screen was open.")
    tab.click("It now shows £30: Fee on Apply")
    expect readings(tab) == ["Shows £30 Out of date"]

    tab.click("Switch to £35")
    tab.click("It now shows £35: Fee on Apply")
    expect history_of(ann, apply) == ["ed £35", "ed £30", "ed £25"]
  })
}

test "a confirmation that a new value overtakes still records what the editor saw" {
  play(() => {
    OnePage { ann, ed, fee, apply } = one_page()
    ann.enter(fee, "£30")
    tab = ed.client.open_tab("/pages/{apply}")
    tab.set_network(:late_request(2s))
    tab.click("It now shows £30: Fee on Apply")
    ann.enter(fee, "£35")
    warning = "Recorded that “Apply” shows £30. It has to change to £35."
    expect becomes_true(10s, () => tab.is_visible(warning))
    expect readings(tab) == ["Shows £30 Out of date"]
  })
}

test "a screen that was left open past midnight records yesterday's value" {
  play(() => {
    OnePage { ann, ed, fee, apply } = one_page()
    ann.enter(fee, "£30", on_march: 2)
    wait(14h + 59m)
    tab = ed.client.open_tab("/pages/{apply}")
    wait(2m)
    tab.click("It still shows £25: Fee on Apply")
    expect readings(tab) == ["Shows £25 Out of date"]
    expect history_of(ann, apply) == ["ed £25", "ed £25"]
  })
}

test "a confirmation is saved once, whatever the network does" {
  play(() => {
    OnePage { ed, apply, .. } = one_page()
    tab = ed.client.open_tab("/pages/{apply}")
    tab.set_network(each(:lost_request(1), :lost_reply(1), :repeat(5s)))
    tab.click("It still shows £25: Fee on Apply")
    wait(45s)
    expect history_of(ed, apply) == ["ed £25", "ed £25"]
  })
}

test "an editor reports a typo, says where it is, and takes the fact off the page" {
  play(() => {
    OnePage { ed, apply, .. } = one_page()
    tab = ed.client.open_tab("/pages/{apply}")
    tab.click("More for Fee on Apply")
    tab.click("It shows another value")
    tab.click("Something else")
    tab.type("The value on the page", "£52")
    tab.click("Confirm")
    expect readings(tab) == ["Shows £52 Not official"]

    tab.click("More for Fee on Apply")
    tab.click("Say where it is on the page")
    tab.type("Where on the page", "Second paragraph")
    tab.click("Save")
    expect tab.texts(css(".spot")) == ["Second paragraph"]

    tab.click("More for Fee on Apply")
    tab.click("It's no longer on the page")
    tab.click("Take it off")
    expect readings(tab).is_empty() and history_of(ed, apply) == ["ed £52", "ed £25"]
  })
}

test "a long history is shown ten at a time" {
  play(() => {
    OnePage { ed, fee, apply, .. } = one_page()
    for n in 1..=10 { ed.confirm(apply, fee, "£{n}") }

    tab = ed.client.open_tab("/pages/{apply}")
    expect tab.texts(css(".history b")).join(" ") == "£10 £9 £8 £7 £6 £5 £4 £3 £2 £1"
    tab.click("Older")
    expect becomes_true(2s, () => tab.texts(css(".history b")) == ["£25"])
  })
}
