"""Starts the built server and calls it, for every script here."""
import contextlib
import json
import os
import socket
import subprocess
import threading
import time
import urllib.request

import chromium

PASSWORD = "a-long-password"
FIRST_PORT = int(os.environ["PORT"])


class Server:
    """Has the example, and is called as "admin". `others` are admins too, since inviting needs mail."""

    def __init__(self, port=FIRST_PORT, others=()):
        self.port, self.url, self.others = port, f"http://127.0.0.1:{port}", others
        self.client = urllib.request.build_opener(urllib.request.HTTPCookieProcessor())

    def __enter__(self):
        for name in self.others:
            self.start(name)
            self.stop()
        self.start()
        try:
            self.sign_in()
            self.call("example/load")
        except BaseException:
            self.stop()
            raise
        return self

    def __exit__(self, *_):
        self.stop()

    def start(self, admin="admin"):
        settings = {"PORT": str(self.port), "DATA": f"data-{self.port}"}
        settings |= {"ADMIN_EMAIL": f"{admin}@example.com", "ADMIN_PASSWORD": PASSWORD}
        with open(f"server-{self.port}.log", "a") as log:
            program, env = [os.environ["PROGRAM"]], os.environ | settings
            self.process = subprocess.Popen(program, env=env, stdout=log, stderr=log)
        for _ in range(300):
            with contextlib.suppress(OSError):
                return self.client.open(f"{self.url}/healthz", timeout=5).close()
            time.sleep(0.1)
        self.stop()
        raise OSError("the server didn't start")

    def stop(self):
        self.process.kill()
        self.process.wait()

    def call(self, path, **arguments):
        headers = {"Content-Type": "application/json", "Origin": self.url}
        body = json.dumps(arguments).encode()
        request = urllib.request.Request(f"{self.url}/_calls/{path}", body, headers)
        with self.client.open(request, timeout=30) as reply:
            return json.load(reply)

    def sign_in(self):
        self.call("account/sign_in", email="admin@example.com", password=PASSWORD)

    def browser(self, name):
        return chromium.Browser(f"browser-{self.port}-{name}")

    @contextlib.contextmanager
    def stand_in(self, reply):
        """Gives every request this reply. Its connections stay open, and silent, once it has gone."""
        self.held, is_over = [], threading.Event()

        def serve():
            while not is_over.is_set():
                with contextlib.suppress(OSError):
                    connection = listener.accept()[0]
                    self.held.append(connection)
                    connection.settimeout(0.2)
                    connection.recv(65536)
                    connection.sendall(reply)

        with socket.create_server(("127.0.0.1", self.port)) as listener:
            listener.settimeout(0.1)
            thread = threading.Thread(target=serve)
            thread.start()
            try:
                yield
            finally:
                is_over.set()
                thread.join()


def ordinary_task(n, systems):
    """The nth of many tasks for filling a binder, which has the systems with these ids."""
    workarounds = [
        {
            "id": str(choice),
            "title": f"Workaround {choice}",
            "steps": "Take a form from the downtime box.\nFill it in.\nCarry it to reception.",
            "needs": [systems[(n * 7 + choice * 31) % len(systems)]],
        }
        for choice in range(3)
    ]
    return {"title": f"Task {n}", "workarounds": workarounds}
