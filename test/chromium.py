"""Drives a real Chromium, for what a scene can't show: a service worker, and quitting the browser."""
import json
import os
import select
import shutil
import subprocess
import time


def find():
    named = os.environ.get("CHROME") or os.environ.get("CHROME_PATH")
    found = [shutil.which(it) for it in ("chromium", "chromium-browser", "google-chrome")]
    return named or next((it for it in found if it), None)


def skip_script_if_missing():
    if not find():
        with open(os.environ["SKIP_FILE"], "w") as reason:
            reason.write("Chromium isn't installed")
        raise SystemExit


class Browser:
    """Keeps its cookies and storage in the folder `profile`, so a later one starts with them."""

    def __init__(self, profile):
        (commands, self.commands), (self.replies, replies) = os.pipe(), os.pipe()
        flags = ["--headless", "--no-sandbox", "--no-first-run", "--remote-debugging-pipe"]
        flags += ["--disable-background-networking", "--window-size=1280,900"]
        flags += [f"--user-data-dir={os.path.abspath(profile)}"]
        # Chromium reads its commands from descriptor 3, and replies on 4.
        self.process = subprocess.Popen(
            ["sh", "-c", 'exec "$@" 3<&0 4>&1 </dev/null >/dev/null 2>&1', "sh", find(), *flags],
            stdin=commands,
            stdout=replies,
        )
        os.close(commands)
        os.close(replies)
        self.last_id, self.unread = 0, b""

    def __enter__(self):
        return self

    def __exit__(self, *_):
        try:
            self.send("Browser.close")
            self.process.wait(30)
        finally:
            self.process.kill()
            os.close(self.commands)
            os.close(self.replies)

    def send(self, method, session=None, **params):
        self.last_id += 1
        message = {"id": self.last_id, "method": method, "params": params}
        if session:
            message["sessionId"] = session
        os.write(self.commands, json.dumps(message).encode() + b"\0")
        reply = {}
        while reply.get("id") != self.last_id:
            reply = self.read()
        if "error" in reply:
            raise RuntimeError(f"{method}: {reply['error']}")
        return reply["result"]

    def read(self):
        while b"\0" not in self.unread:
            is_ready = select.select([self.replies], [], [], 60)[0]
            more = os.read(self.replies, 1 << 20) if is_ready else b""
            if not more:
                raise OSError("Chromium stopped answering")
            self.unread += more
        message, self.unread = self.unread.split(b"\0", 1)
        return json.loads(message)

    def open(self, url):
        tab = Tab(self)
        tab.visit(url)
        return tab


class Tab:
    def __init__(self, browser):
        self.browser = browser
        target = browser.send("Target.createTarget", url="about:blank")["targetId"]
        attached = browser.send("Target.attachToTarget", targetId=target, flatten=True)
        self.session = attached["sessionId"]

    def send(self, method, **params):
        return self.browser.send(method, self.session, **params)

    def visit(self, url):
        self.send("Page.navigate", url=url)

    def run(self, script):
        options = {"awaitPromise": True, "returnByValue": True}
        reply = self.send("Runtime.evaluate", expression=script, **options)
        if "exceptionDetails" in reply:
            raise RuntimeError(reply["exceptionDetails"])
        return reply["result"].get("value")

    def text(self):
        try:
            return self.run("document.body?.innerText ?? ''")
        except RuntimeError:  # It's between two pages.
            return ""

    def texts(self, selector):
        return self.run(f"[...document.querySelectorAll({selector!r})].map(it => it.innerText)")

    def wait_until(self, condition, seconds=10):
        deadline = time.monotonic() + seconds
        while not condition():
            assert time.monotonic() < deadline, f"the page still shows:\n{self.text()[:1000]}"
            time.sleep(0.1)

    def wait_for(self, words, seconds=10):
        self.wait_until(lambda: words in self.text(), seconds)

    def click(self, label):
        time.sleep(0.6)  # The page takes a quicker click for half of a double one.
        self.run(f"""[...document.querySelectorAll('a, button, input, [role=menuitem]')]
          .findLast(it => (it.ariaLabel ?? it.innerText).trim() == {label!r}).click()""")

    def type(self, name, text):
        self.run(f"document.querySelector('[name={name}]').focus()")
        self.send("Input.insertText", text=text)
