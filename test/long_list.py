#!/usr/bin/env python3
"""Opens a list of 3,001 pages in Chromium, just after they've been imported."""
import contextlib
import os
import tempfile
import time

import chromium
from built_server import call, cookies, import_sheet, server

ROWS = 3001


def enter(fee, value):
    new = {"value": value, "starts": call("university/today")}
    call("versions/enter", seen=call("facts/one", id=fee)["fact"], new=new)


@contextlib.contextmanager
def audited_register():
    """Gives a tab that's signed in, the fee, which is now £30, and when the audit began."""
    with tempfile.TemporaryDirectory() as folder, server(folder), chromium.open_tab() as tab:
        team = call("teams/add", name="Physics", kind="office")
        call("teams/add_member", id=team, person_id=call("people/list")[0]["id"])
        fee = call("facts/add", new={"kind": "fee", "office_id": team, "value": "£25", "name": "Fee"})
        rows, began = [f"uni.example/{n},Page {n},Fee,ok" for n in range(ROWS)], time.time()
        for start in range(0, ROWS, 1000):
            import_sheet("\n".join(["Address,Title,Fact,Shows"] + rows[start : start + 1000]))
        enter(fee, "£30")
        for name, value in (it.split("=", 1) for it in cookies.values()):
            tab.send("Network.setCookie", name=name, value=value, url=address("/"), secure=True)
        yield tab, fee, began


def address(path):
    return f"http://127.0.0.1:{os.environ['PORT']}{path}"


def open_list(tab, now=None):
    tab.visit(address("/"), now)
    tab.wait_for(".counts dd", str(ROWS))


def check_idle(tab, seconds):
    tab.evaluate("document.body.offsetHeight")  # Its first layout doesn't count.
    time.sleep(1)
    before = tab.seconds_busy()
    time.sleep(seconds)
    busy = tab.seconds_busy() - before
    print(f"{tab.evaluate('document.title')} was busy for {busy:.1f} s of {seconds}")
    assert busy < seconds / 10


def check_new_value(tab, fee, value):
    """Gives how long it took to show, which unlike the tab's own time depends on the machine's load."""
    began, before = time.monotonic(), tab.seconds_busy()
    enter(fee, value)
    tab.wait_for(".target strong", value)
    tab.evaluate("document.body.offsetHeight")
    took, busy = time.monotonic() - began, tab.seconds_busy() - before
    print(f"The new value took {took:.1f} s, of which the tab was busy for {busy:.1f}")
    assert busy < 5
    warning = f"The official value changed from £30 to {value} while this screen was open."
    assert tab.texts(".moved-on p") == [warning] * ROWS
    assert tab.texts(".controls > button:not(.icon)") == ["It now shows £30"] * ROWS
    assert set(tab.texts(".appearance .name")) == {f"Page {n}" for n in range(ROWS)}
    return took


def check_last_row(tab):
    """It's drawn once it's scrolled to, and its button records the value that it first offered."""
    row = "document.querySelector('.appearance:last-child')"
    tab.wait_until(f"{row}.scrollIntoView(), {row}.innerText.includes('It now shows £30')")
    tab.evaluate(f"{row}.querySelector('.controls > button').click()")
    tab.wait_until("[...document.querySelectorAll('.shown b')].some(it => it.textContent == '£30')")


if __name__ == "__main__":
    with audited_register() as (tab, fee, began):
        open_list(tab, now=began + 45)  # So that the confirmations soon turn a minute old.
        check_idle(tab, 30)
        assert set(tab.texts(".appearance time")) == {"1 minute ago"}
        for value in ["£35", "£25"]:  # The second is what the pages show, so each row is redrawn.
            check_new_value(tab, fee, value)
        check_last_row(tab)
