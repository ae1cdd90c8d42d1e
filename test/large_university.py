#!/usr/bin/env python3
"""Fills the built server with a large register, restarts it, and checks what the screens get."""
import contextlib
import http.client
import json
import os
import subprocess
import tempfile
import time
import uuid
from concurrent.futures import ThreadPoolExecutor

FACTS, PAGES = 200, 3000
ADMIN = {"email": "admin@example.com", "password": "a-long-password"}
cookies = {}


def call(export, **arguments):
    headers = {
        "Content-Type": "application/json",
        "Cookie": "; ".join(cookies.values()),
        "Idempotency-Key": str(uuid.uuid4()),
    }
    connection = http.client.HTTPConnection("127.0.0.1", int(os.environ["PORT"]), timeout=60)
    with contextlib.closing(connection):
        connection.request("POST", f"/_calls/{export}", json.dumps(arguments), headers)
        reply = connection.getresponse()
        body = reply.read()
    assert reply.status == 200, f"{export} got {reply.status}: {body}"
    for cookie in reply.headers.get_all("Set-Cookie", []):
        cookies[cookie.split("=")[0]] = cookie.split(";")[0]
    return json.loads(body)


def sign_in():
    for _ in range(600):
        try:
            return call("account/sign_in", **ADMIN)
        except ConnectionError:
            time.sleep(0.1)
    raise SystemExit("the server didn't start")


@contextlib.contextmanager
def server(data):
    settings = {"DATA": data, "ADMIN_EMAIL": ADMIN["email"], "ADMIN_PASSWORD": ADMIN["password"]}
    process = subprocess.Popen(
        [os.environ["PROGRAM"]], env=os.environ | settings, stderr=subprocess.DEVNULL
    )
    try:
        sign_in()
        yield
    finally:
        process.kill()
        process.wait()


def add_page(team, facts, number):
    """Each page has the first fact and one other. The first page has the longest texts allowed."""
    title, address = f"Page {number}", f"https://uni.example/{number}"
    if number == 0:
        title, address = "𝒜" * 120, address.ljust(2000, "a")
    page = call("pages/register", details={"title": title, "address": address, "team_id": team})
    call("appearances/add", page_id=page, fact_id=facts[0], value=f"£{number % 3}")
    call("appearances/add", page_id=page, fact_id=facts[1 + number % (FACTS - 1)], value="£0")


def fill():
    team = call("teams/add", name="𝒜" * 120, kind="office")
    call("teams/add_member", id=team, person_id=call("people/list")[0]["id"])
    fee = {"kind": "fee", "office_id": team, "value": "£0"}
    facts = [call("facts/add", new=fee | {"name": f"Fee {n}"}) for n in range(FACTS)]
    with ThreadPoolExecutor(8) as pool:
        list(pool.map(lambda number: add_page(team, facts, number), range(PAGES)))
    return facts[0]


def timed(export, **arguments):
    start = time.monotonic()
    result = call(export, **arguments)
    print(f"{export} took {(time.monotonic() - start) * 1000:.0f} ms")
    return result


def check(fact):
    values = timed("overview/of_fact", id=fact)["values"]
    assert sorted((it["value"], it["standing"], it["page_count"]) for it in values) == [
        ("£0", "current", PAGES // 3),
        ("£1", "unofficial", PAGES // 3),
        ("£2", "unofficial", PAGES // 3),
    ]
    assert len(timed("overview/all_facts")) == FACTS
    assert len(timed("overview/all_pages")) == PAGES
    due = timed("todo/home")["todo"]["due"]
    assert [len(task["appearances"]) for task in due] == [PAGES * 2 // 3]


def check_joining(fact):
    """Each of these notes that two thirds of the pages have joined a list."""
    team = call("teams/list")[0]
    person = {"id": team["id"], "person_id": team["members"][0]["id"]}
    call("teams/remove_member", **person)
    assert timed("teams/with_nobody_to_tell") == [team["id"]]
    timed("teams/add_member", **person)
    assert call("teams/with_nobody_to_tell") == []
    for is_retired in [True, False]:
        seen = call("facts/one", id=fact)["fact"]
        timed("facts/set_retired", seen=seen, is_retired=is_retired)


with tempfile.TemporaryDirectory() as folder:
    with server(folder):
        common_fact = fill()
    with server(folder):
        check(common_fact)
        check_joining(common_fact)
