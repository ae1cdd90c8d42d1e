#!/usr/bin/env python3
"""Fills the built server with a large register, restarts it, and checks what the screens get."""
import csv
import io
import tempfile
from concurrent.futures import ThreadPoolExecutor

from built_server import call, import_sheet, server, timed

FACTS, PAGES = 200, 3000


def add_page(team, facts, number):
    """Each page has the first fact and one other. The first page has the longest texts allowed."""
    title, address = f"Page {number}", f"https://uni.example/{number}"
    if number == 0:
        title, address = "𝒜" * 120, address.ljust(2000, "a")
    page = call("pages/register", details={"title": title, "address": address, "team_id": team})
    call("appearances/add", page_id=page, fact_id=facts[0], value=f"£{number % 3}")
    call("appearances/add", page_id=page, fact_id=facts[1 + number % (FACTS - 1)], value="£0")


def fill():
    team = call("teams/add", name="𝒜" * 120, kind="office")
    call("teams/add_member", id=team, person_id=call("people/list")[0]["id"])
    fee = {"kind": "fee", "office_id": team, "value": "£0"}
    facts = [call("facts/add", new=fee | {"name": f"Fee {n}"}) for n in range(FACTS)]
    with ThreadPoolExecutor(8) as pool:
        list(pool.map(lambda number: add_page(team, facts, number), range(PAGES)))
    return facts[0]


def check(fact):
    values = timed("overview/of_fact", id=fact)["values"]
    assert sorted((it["value"], it["standing"], it["page_count"]) for it in values) == [
        ("£0", "current", PAGES // 3),
        ("£1", "unofficial", PAGES // 3),
        ("£2", "unofficial", PAGES // 3),
    ]
    assert len(timed("overview/all_facts")) == FACTS
    assert len(timed("overview/all_pages")) == PAGES
    due = timed("todo/home")["todo"]["due"]
    assert [len(task["appearances"]) for task in due] == [PAGES * 2 // 3]


def check_joining(fact):
    """Each of these notes that two thirds of the pages have joined a list."""
    team = call("teams/list")[0]
    person = {"id": team["id"], "person_id": team["members"][0]["id"]}
    call("teams/remove_member", **person)
    assert timed("teams/with_nobody_to_tell") == [team["id"]]
    timed("teams/add_member", **person)
    assert call("teams/with_nobody_to_tell") == []
    for is_retired in [True, False]:
        seen = call("facts/one", id=fact)["fact"]
        timed("facts/set_retired", seen=seen, is_retired=is_retired)


def download():
    text = timed("download/sheet", only_mine=False).removeprefix("\ufeff")
    return list(csv.reader(io.StringIO(text)))


def as_text(rows):
    file = io.StringIO()
    csv.writer(file).writerows(rows)
    return file.getvalue()


def check_sheets():
    rows = download()
    assert len({(row[0], row[4]) for row in rows[1:]}) == len(rows) - 1 == PAGES * 2
    filled_in = rows[:1] + [row[:10] + [row[8]] for row in rows[1:1001]] + rows[1001:1500]
    assert import_sheet(as_text(filled_in)) == (0, 1000, 0)

    header = ["Address", "Title", "Fact", "Shows", "Where"]
    new = [[f"uni.example/new/{n // 4}", "New", f"Fee {n % 4}", f"£{n % 2}"] for n in range(1000)]
    assert import_sheet(as_text([header] + new)) == (250, 1000, 500)
    assert len(download()) == len(rows) + 1000
    refusal = call("imports/preview", 400, text=as_text([header] + new + new[:1]))
    assert "over 1,000 rows" in refusal["message"]


def check_sheets_with_ok():
    rows = download()
    filled_in = rows[:1] + [row[:10] + ["ok"] for row in rows[1:1001]]
    assert import_sheet(as_text(filled_in)) == (0, 1000, 0)
    assert [row[6] for row in download()[1:1001]] == ["'£0"] * 1000  # With its protecting mark.

    # Each is 2 MB, and nearly all of it is one cell that has to be tidied.
    start = "Address,Fact,Shows,In force\nuni.example/1,Fee 0,ok"
    for text in [start + "\u00ad" * 999_970, start + ",£0" + "\u00ad" * 999_970]:
        assert import_sheet(text) == (0, 1, 0)
    [row] = timed("imports/preview", text=start + "," + "\x01" * 1_999_940)["rows"]
    assert "Write out what the page shows" in str(row["verdict"]["refused"])


def check_largest_sheets():
    """Each is 2 MB, and is mostly a character that JSON writes in six bytes, or empty cells."""
    longest = ["\x01" * 120, "Fee 0", "\x01" * 200, "\x01" * 500]
    rows = [[f"uni.example/long/{n}/".ljust(1100, "a")] + longest for n in range(1000)]
    text = as_text([["Address", "Title", "Fact", "Shows", "Where"]] + rows)
    assert import_sheet(text.ljust(2_000_000, "\x01")) == (1000, 1000, 1000)
    for filling in ["\x01", ",", "\n,"]:
        text = ("Address,Fact,Shows," + filling * 2_000_000)[:2_000_000]
        assert timed("imports/preview", text=text)["rows"] == []
        assert "over 2 MB" in call("imports/preview", 400, text=text + ",")["message"]


def check_largest_pastes():
    """Each is nearly 2 MB, of quoted notes or of addresses that are all steps and escapes."""
    notes = "Address\tFact\tShows\tNotes\n" + '\t\t\t"a\nb"\n' * 222_000
    assert timed("imports/preview", text=notes) == {"rows": [], "skipped": 222_000}
    refusal = call("imports/preview", 400, text=notes + '"\t"')
    assert "On line 444002, a quote opens" in refusal["message"]

    spelling = "/x/.." * 190 + "/1" + "%C2%AD" * 160
    text = "Address\tFact\tShows\n" + f"uni.example{spelling}\tFee 0\tok\n" * 1000
    rows = timed("imports/preview", text=text)["rows"]
    assert {row["cells"]["title"] for row in rows} == {"Page 1"}


with tempfile.TemporaryDirectory() as folder:
    with server(folder):
        common_fact = fill()
    with server(folder):
        check(common_fact)
        check_joining(common_fact)
        check_sheets()
        check_sheets_with_ok()
        check_largest_sheets()
        check_largest_pastes()
