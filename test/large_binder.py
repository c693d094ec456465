#!/usr/bin/env python3
"""Fills the built server with a large hospital's binder, kills it, and reads the binder back."""
from built_server import Server, ordinary_task

SYSTEMS, DEPARTMENTS, TASKS = 200, 30, 600
EXAMPLE_DEPARTMENTS = 5


def add_systems(server):
    ids = []
    for n in range(SYSTEMS):
        relies_on = [ids[n // 3], ids[n // 7]] if n >= 10 else []
        details = {"name": f"System {n}", "kind": "clinical", "relies_on": relies_on}
        ids.append(server.call("systems/add", details=details))
    return ids


def add_departments(server):
    editors = [server.call("people/list")[0]["id"]]
    return [
        server.call("departments/add", details={"name": f"Department {n}", "editors": editors})
        for n in range(DEPARTMENTS)
    ]


def largest_task(systems):
    workarounds = [
        {"id": str(choice), "title": "é" * 120, "steps": "語" * 2000, "needs": systems}
        for choice in range(20)
    ]
    return {"title": "é" * 120, "workarounds": workarounds}


def fill(server):
    systems, departments = add_systems(server), add_departments(server)
    tasks = [ordinary_task(n, systems) for n in range(TASKS - 1)] + [largest_task(systems)]
    for n, written in enumerate(tasks):
        department = departments[n % DEPARTMENTS]
        id = server.call("routine_tasks/add", department_id=department, written=written)

    # An edit sends the task twice over, so this is the largest request that the page can make.
    server.call("routine_tasks/update", id=id, change={"was": written, "now": written})


def remove_example(server):
    """Names everything in the binder, of which only the example may go."""
    contents = server.call("binder/contents")
    asked = {f"{part}_ids": [it["id"] for it in contents[f"{part}s"]] for part in ("task", "system")}
    removed = server.call("example/remove", asked=asked)
    assert [len(removed["task_ids"]), len(removed["system_ids"])] == [10, 20], removed


if __name__ == "__main__":
    with Server() as server:
        fill(server)
        remove_example(server)
        before = server.call("binder/contents")
        server.stop()
        server.start()
        server.sign_in()
        assert server.call("binder/contents") == before, "the binder changed in the restart"
    sizes = [len(before[part]) for part in ("systems", "departments", "tasks")]
    assert sizes == [SYSTEMS, DEPARTMENTS + EXAMPLE_DEPARTMENTS, TASKS], sizes
