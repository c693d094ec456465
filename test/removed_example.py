#!/usr/bin/env python3
"""Removes the example in one Chromium, stops the server, and opens a reader's copy in another."""
import time

import chromium
from built_server import Server
from screens import OFFLINE, counts, notice, sign_in


def a_copy_follows_the_removal_of_the_example(server):
    bell = server.call("systems/add", details={"name": "Nurse call", "kind": "clinical"})
    departments = server.call("binder/contents")["departments"]
    portering = next(it["id"] for it in departments if it["name"] == "Portering")
    workarounds = [
        {"id": "1", "title": "Press the call bell", "needs": [bell]},
        {"id": "2", "title": "Shout", "needs_no_system": True},
    ]
    written = {"title": "Call for help", "workarounds": workarounds}
    server.call("routine_tasks/add", department_id=portering, written=written)
    with server.browser("rae") as ward, server.browser("admin") as office:
        rae, ada = ward.open(server.url), office.open(f"{server.url}/departments")
        sign_in(rae, "rae")
        rae.click("Hospital network")
        rae.click("Nurse call")
        rae.wait_until(lambda: counts(rae) == [2, 7, 2])

        sign_in(ada, "admin", then="Remove the example")
        ada.click("Remove the example")
        ada.click("Remove it")
        ada.wait_for("Removed 10 tasks and 20 systems")
        time.sleep(10)
        assert counts(rae) == [0, 1, 0] and notice(rae) == []

        server.stop()
        rae.visit(server.url)
        rae.wait_for(OFFLINE)
        assert counts(rae) == [0, 1, 0] and rae.texts("article h4") == ["Shout"]
        assert "Down: Nurse call." in rae.text()


if __name__ == "__main__":
    chromium.skip_script_if_missing()
    with Server(others=["rae"]) as server:
        a_copy_follows_the_removal_of_the_example(server)
