"""Drives one tab of a headless Chromium, over its debugging pipe."""
import contextlib
import fcntl
import json
import os
import shutil
import subprocess
import tempfile
import time

PROGRAM = shutil.which("chromium") or shutil.which("chromium-browser")


class Tab:
    def __init__(self, commands, replies):
        self.commands, self.replies, self.unread, self.session = commands, replies, b"", {}
        target = self.send("Target.createTarget", url="about:blank")
        self.session = self.send("Target.attachToTarget", flatten=True, **target)
        self.send("Page.enable")
        self.send("Performance.enable", timeDomain="threadTicks")

    def send(self, method, **params):
        command = {"id": 1, "method": method, "params": params} | self.session
        os.write(self.commands, json.dumps(command).encode() + b"\0")
        while True:
            while b"\0" not in self.unread:
                received = os.read(self.replies, 1 << 20)
                assert received, "Chromium has stopped"
                self.unread += received
            message, self.unread = self.unread.split(b"\0", 1)
            reply = json.loads(message)
            if "id" in reply:
                assert "error" not in reply, reply
                return reply["result"]

    def visit(self, address, now=None):
        """If `now` is given, in seconds since 1970, the page's clock starts from there."""
        ahead = 0 if now is None else round((now - time.time()) * 1000)
        source = f"{{ const real = Date.now; Date.now = () => real() + {ahead} }}"
        script = self.send("Page.addScriptToEvaluateOnNewDocument", source=source)
        self.send("Page.navigate", url=address)
        self.wait_until("document.readyState == 'complete'")
        self.send("Page.removeScriptToEvaluateOnNewDocument", **script)

    def evaluate(self, expression):
        reply = self.send("Runtime.evaluate", expression=expression, returnByValue=True)
        assert "exceptionDetails" not in reply, reply
        return reply["result"].get("value")

    def texts(self, selector):
        found = f"[...document.querySelectorAll({json.dumps(selector)})]"
        return self.evaluate(f"{found}.map(it => it.textContent)")

    def wait_for(self, selector, text):
        """Waits until the first element that matches has this text."""
        first = f"document.querySelector({json.dumps(selector)})"
        self.wait_until(f"{first}?.textContent == {json.dumps(text)}")

    def wait_until(self, condition):
        deadline = time.monotonic() + 240
        while not self.evaluate(condition):
            assert time.monotonic() < deadline, f"this never came true: {condition}"
            time.sleep(0.1)

    def seconds_busy(self):
        """The processor time that the tab has used, which a busy machine doesn't add to."""
        metrics = self.send("Performance.getMetrics")["metrics"]
        return next(it["value"] for it in metrics if it["name"] == "TaskDuration")


@contextlib.contextmanager
def open_tab():
    (their_commands, commands), (replies, their_replies) = os.pipe(), os.pipe()

    def connect():
        """Chromium reads its commands from descriptor 3, and replies on 4."""
        ends = [fcntl.fcntl(it, fcntl.F_DUPFD, 5) for it in (their_commands, their_replies)]
        os.dup2(ends[0], 3)
        os.dup2(ends[1], 4)

    with tempfile.TemporaryDirectory() as profile:
        flags = ["--headless", "--no-sandbox", "--remote-debugging-pipe", "--window-size=1280,900"]
        process = subprocess.Popen(
            [PROGRAM, *flags, "--disable-background-networking", f"--user-data-dir={profile}"],
            preexec_fn=connect,
            close_fds=False,
            stderr=subprocess.DEVNULL,
        )
        os.close(their_commands)
        os.close(their_replies)
        try:
            yield Tab(commands, replies)
        finally:
            os.close(commands)  # Chromium then stops.
            process.wait(60)
