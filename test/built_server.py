"""Starts the built server and calls its exports, for the scripts beside this."""
import contextlib
import http.client
import json
import os
import subprocess
import time
import uuid

ADMIN = {"email": "admin@example.com", "password": "a-long-password"}
cookies = {}


def call(export, status=200, **arguments):
    headers = {
        "Content-Type": "application/json",
        "Cookie": "; ".join(cookies.values()),
        "Idempotency-Key": str(uuid.uuid4()),
    }
    connection = http.client.HTTPConnection("127.0.0.1", int(os.environ["PORT"]), timeout=60)
    with contextlib.closing(connection):
        connection.request("POST", f"/_calls/{export}", json.dumps(arguments), headers)
        reply = connection.getresponse()
        body = reply.read()
    assert reply.status == status, f"{export} got {reply.status}: {body[:500]}"
    for cookie in reply.headers.get_all("Set-Cookie", []):
        cookies[cookie.split("=")[0]] = cookie.split(";")[0]
    return json.loads(body)


def sign_in():
    for _ in range(600):
        try:
            return call("account/sign_in", **ADMIN)
        except ConnectionError:
            time.sleep(0.1)
    raise SystemExit("the server didn't start")


@contextlib.contextmanager
def server(data):
    settings = {"DATA": data, "ADMIN_EMAIL": ADMIN["email"], "ADMIN_PASSWORD": ADMIN["password"]}
    process = subprocess.Popen(
        [os.environ["PROGRAM"]], env=os.environ | settings, stderr=subprocess.DEVNULL
    )
    try:
        sign_in()
        yield
    finally:
        process.kill()
        process.wait()


def timed(export, **arguments):
    start = time.monotonic()
    result = call(export, **arguments)
    print(f"{export} took {(time.monotonic() - start) * 1000:.0f} ms")
    return result


def import_sheet(text):
    """Gives the pages registered, the values recorded, and how many of those have to change."""
    rows = timed("imports/preview", text=text)["rows"]
    entries = [row["verdict"]["accepted"][0] for row in rows]
    return tuple(timed("imports/save", text=text, previewed=entries).values())
