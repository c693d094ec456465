#!/usr/bin/env python3
"""Fills the built server with a large hospital's binder, kills it, and reads the binder back."""
import contextlib
import json
import os
import subprocess
import time
import urllib.request

SYSTEMS, DEPARTMENTS, TASKS = 200, 30, 600
EXAMPLE_DEPARTMENTS = 5
ADMIN = {"email": "admin@example.com", "password": "a-long-password"}
URL = os.environ["URL"]

browser = urllib.request.build_opener(urllib.request.HTTPCookieProcessor())


def call(path, **arguments):
    headers = {"Content-Type": "application/json", "Origin": URL}
    request = urllib.request.Request(f"{URL}/_calls/{path}", json.dumps(arguments).encode(), headers)
    with browser.open(request, timeout=30) as reply:
        return json.load(reply)


@contextlib.contextmanager
def running_server():
    settings = {"ADMIN_EMAIL": ADMIN["email"], "ADMIN_PASSWORD": ADMIN["password"], "DATA": "data"}
    server = subprocess.Popen([os.environ["PROGRAM"]], env=os.environ | settings)
    try:
        wait_for_server()
        call("account/sign_in", **ADMIN)
        yield
    finally:
        server.kill()
        server.wait()


def wait_for_server():
    for _ in range(300):
        with contextlib.suppress(OSError):
            return browser.open(f"{URL}/healthz", timeout=5).close()
        time.sleep(0.1)
    raise SystemExit("the server didn't start")


def add_systems():
    ids = []
    for n in range(SYSTEMS):
        relies_on = [ids[n // 3], ids[n // 7]] if n >= 10 else []
        details = {"name": f"System {n}", "kind": "clinical", "relies_on": relies_on}
        ids.append(call("systems/add", details=details))
    return ids


def add_departments():
    editors = [call("people/list")[0]["id"]]
    return [
        call("departments/add", details={"name": f"Department {n}", "editors": editors})
        for n in range(DEPARTMENTS)
    ]


def ordinary_task(n, systems):
    workarounds = [
        {
            "id": str(choice),
            "title": f"Workaround {choice}",
            "steps": "Take a form from the downtime box.\nFill it in.\nCarry it to reception.",
            "needs": [systems[(n * 7 + choice * 31) % SYSTEMS]],
        }
        for choice in range(3)
    ]
    return {"title": f"Task {n}", "workarounds": workarounds}


def largest_task(systems):
    workarounds = [
        {"id": str(choice), "title": "é" * 120, "steps": "語" * 2000, "needs": systems}
        for choice in range(20)
    ]
    return {"title": "é" * 120, "workarounds": workarounds}


def fill():
    systems, departments = add_systems(), add_departments()
    tasks = [ordinary_task(n, systems) for n in range(TASKS - 1)] + [largest_task(systems)]
    for n, written in enumerate(tasks):
        id = call("routine_tasks/add", department_id=departments[n % DEPARTMENTS], written=written)

    # An edit sends the task twice over, so this is the largest request that the page can make.
    call("routine_tasks/update", id=id, change={"was": written, "now": written})


def remove_example():
    """Names everything in the binder, of which only the example may go."""
    contents = call("binder/contents")
    asked = {f"{part}_ids": [it["id"] for it in contents[f"{part}s"]] for part in ("task", "system")}
    removed = call("example/remove", asked=asked)
    assert [len(removed["task_ids"]), len(removed["system_ids"])] == [10, 20], removed


if __name__ == "__main__":
    with running_server():
        call("example/load")
        fill()
        remove_example()
        before = call("binder/contents")
    with running_server():
        assert call("binder/contents") == before, "the binder changed in the restart"
    sizes = [len(before[part]) for part in ("systems", "departments", "tasks")]
    assert sizes == [SYSTEMS, DEPARTMENTS + EXAMPLE_DEPARTMENTS, TASKS], sizes
