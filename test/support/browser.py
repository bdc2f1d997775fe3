"""Drives the built site in Chromium, for what a page test's browser can't do."""
import contextlib
import http.server
import json
import os
import select
import shutil
import subprocess
import tempfile
import threading
import time

# The seesaw game, which site/src/rules/samples.tests describes.
SEESAW_CODE = ("4-A15-A22-A33-A43-A53-A61-B16-B21-B31-B41-B52-B63-"
               "C13-C23-C39-C49-C53-C61-D11-D22-D37-D41-D52-D63")


def seesaw_link(tile_count):
    return "/?game=" + SEESAW_CODE[:1 + 4 * tile_count]


def wait_until(what, condition, seconds=20):
    deadline = time.monotonic() + seconds
    while not condition():
        assert time.monotonic() < deadline, f"after {seconds} s, still waiting for {what}"
        time.sleep(0.05)


class Site(http.server.SimpleHTTPRequestHandler):
    """Serves the built site. A script overrides do_GET to serve something else."""

    def __init__(self, *args):
        super().__init__(*args, directory=os.environ["SITE"])

    def reply(self, content_type, text):
        self.send_response(200)
        self.send_header("Content-Type", content_type)
        self.send_header("Cache-Control", "no-store")
        self.end_headers()
        self.wfile.write(text.encode())

    def handle(self):
        with contextlib.suppress(ConnectionError):
            super().handle()

    def log_message(self, *args):
        pass


class Browser:
    """A new Chromium, and a server for it, for the length of a `with` block."""

    def __init__(self, site=Site):
        self.server = http.server.ThreadingHTTPServer(("127.0.0.1", 0), site)
        threading.Thread(target=self.server.serve_forever, daemon=True).start()
        self.origin = f"http://127.0.0.1:{self.server.server_port}"
        self.profile = tempfile.mkdtemp()
        self.unread, self.latest_id = b"", 0
        program = os.environ.get("CHROME_PATH") or shutil.which("chromium") or "google-chrome"

        # Chromium takes commands on descriptor 3, and answers on 4.
        self.process = subprocess.Popen(
            ["sh", "-c", 'exec "$@" 3<&0 4>&1 >/dev/null 2>&1', "sh", program, "--headless",
             "--no-sandbox", "--disable-background-networking", "--remote-debugging-pipe",
             "--window-size=1280,900", f"--user-data-dir={self.profile}"],
            stdin=subprocess.PIPE, stdout=subprocess.PIPE, bufsize=0)

    def __enter__(self):
        return self

    def __exit__(self, *failure):
        # It quits when its pipe is closed.
        self.process.stdin.close()
        try:
            self.process.wait(10)
        finally:
            self.process.kill()
            self.server.shutdown()
            shutil.rmtree(self.profile, ignore_errors=True)

    def call(self, method, session=None, **params):
        self.latest_id += 1
        command = {"id": self.latest_id, "method": method, "params": params}
        if session:
            command["sessionId"] = session
        self.process.stdin.write(json.dumps(command).encode() + b"\0")
        while (message := self.next_message()).get("id") != self.latest_id:
            pass
        assert "error" not in message, (method, message)
        return message["result"]

    def next_message(self):
        while b"\0" not in self.unread:
            assert select.select([self.process.stdout], [], [], 60)[0], "Chromium didn't answer"
            more = self.process.stdout.read(1 << 16)
            assert more, "Chromium has quit"
            self.unread += more
        message, self.unread = self.unread.split(b"\0", 1)
        return json.loads(message)

    def new_target(self, address):
        return self.call("Target.createTarget", url=self.origin + address)["targetId"]

    def open_tab(self, address):
        tab = Tab(self, self.new_target(address))
        tab.wait_for_page()
        return tab


class Tab:
    def __init__(self, browser, target):
        self.browser = browser
        self.session = browser.call("Target.attachToTarget", targetId=target, flatten=True)["sessionId"]

    def call(self, method, **params):
        return self.browser.call(method, self.session, **params)

    def evaluate(self, script):
        answer = self.call("Runtime.evaluate", expression=script, returnByValue=True, awaitPromise=True)
        assert "exceptionDetails" not in answer, (script, answer)
        return answer["result"].get("value")

    def wait_for_page(self):
        wait_until("the page", lambda: self.text(".prompt") and not self.evaluate("location.search"))

    def visit(self, address):
        self.call("Page.navigate", url=self.browser.origin + address)
        self.wait_for_page()

    def click(self, *labels):
        for label in labels:
            self.evaluate(f"""[...document.querySelectorAll("button, label")]
                .find(it => (it.ariaLabel ?? it.textContent) == {json.dumps(label)}).click()""")

    def text(self, selector):
        return self.evaluate(f"document.querySelector({json.dumps(selector)})?.textContent ?? ''")

    def count(self, selector):
        return self.evaluate(f"document.querySelectorAll({json.dumps(selector)}).length")

    def tiles_placed(self):
        return self.count(".space:not(.empty-space)")

    def saved(self):
        return json.loads(self.evaluate("localStorage.getItem('how-many-legs')"))
