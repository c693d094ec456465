#!/usr/bin/env python3
"""Opens the built binder in Chromium while its server is stopped, failing or silent."""
import concurrent.futures
import signal
import time

import chromium
from built_server import FIRST_PORT, Server, ordinary_task
from screens import NO_COPY, OFFLINE, READY, SIGN_IN, UNABLE, counts, notice, sign_in

BAD_GATEWAY = b"HTTP/1.1 502 Bad Gateway\r\nContent-Length: 4\r\nConnection: close\r\n\r\nOops"
SILENCE = b""


def open_in_time(browser, url, words):
    began = time.monotonic()
    tab = browser.open(url)
    tab.wait_for(words)
    took = time.monotonic() - began
    assert took < 10, f"{url} took {took:.1f} seconds"
    return tab


def stored_copies(tab):
    """Counts the copies on the device, whoever they belong to."""
    return tab.run("""(async () => {
      const result = request => new Promise(done => request.onsuccess = () => done(request.result))
      let count = 0
      for (const { name } of await indexedDB.databases()) {
        const database = await result(indexedDB.open(name))
        for (const store of database.objectStoreNames)
          count += await result(database.transaction(store).objectStore(store).count("binder"))
        database.close()
      }
      return count
    })()""")


def make_red_phones_rely_on_the_network(server):
    systems = server.call("binder/contents")["systems"]
    was = next(it["details"] for it in systems if it["id"] == "red-phones")
    change = {"was": was, "now": was | {"relies_on": ["network"]}}
    server.call("systems/update", id="red-phones", change=change)


def a_restarted_browser_opens_the_copy_until_the_server_is_back(server):
    contents = server.call("binder/contents")
    porter = next(it["id"] for it in contents["tasks"] if it["details"]["title"] == "Reach a porter")
    with server.browser("rae") as browser:
        sign_in(browser.open(f"{server.url}/review"), "rae", then="Where would a single failure")
        time.sleep(10)

    make_red_phones_rely_on_the_network(server)
    server.stop()
    with server.browser("rae") as browser:
        tab = open_in_time(browser, server.url, OFFLINE)
        tab.click("Hospital network")
        tab.wait_for("13 other systems")
        assert counts(tab) == [2, 6, 2] and READY not in tab.text()

        with server.stand_in(BAD_GATEWAY):
            task = open_in_time(browser, f"{server.url}/tasks/{porter}", OFFLINE)
            assert len(task.texts(".ruled-out")) == 2
        with server.stand_in(SILENCE):
            paper = open_in_time(browser, f"{server.url}/paper", OFFLINE)
            assert len(paper.texts("h3")) == 10 and notice(paper) == notice(tab)
            open_in_time(browser, f"{server.url}/people", "People needs the server")

        server.start()
        tab.send("Page.bringToFront")
        tab.wait_for(READY, 60)
        assert counts(tab) == [2, 4, 4] and notice(tab) == []
        server.stop()
        tab.wait_until(lambda: READY not in tab.text(), 20)
        assert counts(open_in_time(browser, server.url, OFFLINE)) == [2, 4, 4]


def a_frozen_tab_wakes_to_the_newer_copy_and_its_time(server):
    with server.browser("rae") as browser:
        first = browser.open(server.url)
        sign_in(first, "rae")
        first.click("Hospital network")
        second = browser.open(server.url)
        second.wait_for(READY)
        assert counts(first) == counts(second) == [2, 6, 2]

        first.send("Page.setWebLifecycleState", state="frozen")
        make_red_phones_rely_on_the_network(server)
        time.sleep(12)
        server.stop()
        second.send("Page.close")
        first.send("Page.setWebLifecycleState", state="active")
        first.wait_until(lambda: counts(first) == [2, 4, 4] and notice(first), 60)
        assert "Call Imaging on the red phone" not in first.texts("article h4")
        assert notice(first) == notice(open_in_time(browser, server.url, OFFLINE))


def an_open_binder_gives_its_time_within_a_minute_of_a_silent_server(server):
    with server.browser("rae") as browser:
        tab = browser.open(server.url)
        sign_in(tab, "rae")
        server.process.send_signal(signal.SIGSTOP)
        tab.wait_for(OFFLINE, 60)
        server.process.send_signal(signal.SIGCONT)
        tab.wait_for(READY, 60)
        assert notice(tab) == []


def a_copy_is_erased_by_a_sign_out_and_by_another_sign_in(server):
    with server.browser("ward") as browser:
        tab = browser.open(server.url)
        sign_in(tab, "rae")
        tab.click("Review")
        server.stop()
        tab.visit(server.url)
        tab.wait_for(OFFLINE)
        assert stored_copies(tab) == 1
        for label in ("Account", "Sign out", "Sign out anyway"):
            tab.click(label)
        tab.wait_for(NO_COPY, 20)
        assert stored_copies(tab) == 0
        tab.run("history.back()")
        time.sleep(1)
        tab.wait_for(NO_COPY)

        server.start()
        sign_in(browser.open(server.url), "sam")

    sam = next(it["id"] for it in server.call("people/list") if it["email"] == "sam@example.com")
    server.call("people/set_disabled", id=sam, is_disabled=True)
    server.stop()
    with server.browser("ward") as browser:
        tab = open_in_time(browser, server.url, OFFLINE)
        server.start()
        tab.wait_for(SIGN_IN, 60)
        assert "Hospital network" not in tab.text()
        server.stop()
        tab = open_in_time(browser, server.url, NO_COPY)

        server.start()
        tab.wait_for(SIGN_IN, 60)
        sign_in(tab, "rae")
        assert stored_copies(tab) == 1


def grow_to_200_systems_and_600_tasks(server):
    contents = server.call("binder/contents")
    ids = [it["id"] for it in contents["systems"]]
    for n in range(len(ids), 200):
        details = {"name": f"System {n}", "kind": "clinical", "relies_on": [ids[n // 3], ids[n // 7]]}
        ids.append(server.call("systems/add", details=details))
    for n in range(len(contents["tasks"]), 600):
        department = contents["departments"][n % 5]["id"]
        server.call("routine_tasks/add", department_id=department, written=ordinary_task(n, ids))


def a_full_browser_keeps_its_last_copy_and_its_ticks(server):
    with server.browser("rae") as browser:
        sign_in(browser.open(server.url), "rae")

    # Chromium remembers for a while that it had room, so it's given none from its start.
    with server.browser("rae") as full, server.browser("sam") as roomy:
        full.open("about:blank").send("Storage.overrideQuotaForOrigin", origin=server.url, quotaSize=1)
        rae, sam = full.open(server.url), roomy.open(server.url)
        grow_to_200_systems_and_600_tasks(server)
        rae.wait_until(lambda: sum(counts(rae)) == 600 and UNABLE in rae.text(), 30)
        assert READY not in rae.text()
        rae.click("Hospital network")
        sign_in(sam, "sam")

        server.stop()
        rae = open_in_time(full, server.url, OFFLINE)
        assert len(rae.texts(".tick")) == 20 and counts(rae) == [2, 6, 2]
        with server.stand_in(SILENCE):
            sam = open_in_time(roomy, server.url, OFFLINE)
            assert len(sam.texts(".tick")) == 200 and counts(sam) == [600, 0, 0]


def a_browser_that_has_lost_the_page_or_its_storage_is_not_ready(server):
    with server.browser("rae") as browser:
        tab = browser.open(server.url)
        sign_in(tab, "rae")
        tab.run("caches.keys().then(names => Promise.all(names.map(it => caches.delete(it))))")
        tab.wait_for(UNABLE)
        assert READY not in tab.text()

    # With no copy to keep, it still has to notice that the server has gone.
    with server.browser("sam") as browser:
        tab = browser.open("about:blank")
        tab.send("Page.enable")
        blocking = "indexedDB.open = () => { throw new DOMException('blocked', 'SecurityError') }"
        tab.send("Page.addScriptToEvaluateOnNewDocument", source=blocking)
        tab.visit(server.url)
        sign_in(tab, "sam", then="Its storage may be full or blocked")
        server.stop()
        tab.wait_for(OFFLINE, 60)


def play(story, port):
    with Server(port, others=["rae", "sam"]) as server:
        story(server)


if __name__ == "__main__":
    chromium.skip_script_if_missing()
    stories = [
        a_restarted_browser_opens_the_copy_until_the_server_is_back,
        a_frozen_tab_wakes_to_the_newer_copy_and_its_time,
        an_open_binder_gives_its_time_within_a_minute_of_a_silent_server,
        a_copy_is_erased_by_a_sign_out_and_by_another_sign_in,
        a_full_browser_keeps_its_last_copy_and_its_ticks,
        a_browser_that_has_lost_the_page_or_its_storage_is_not_ready,
    ]
    with concurrent.futures.ThreadPoolExecutor(len(stories)) as threads:
        list(threads.map(play, stories, range(FIRST_PORT, FIRST_PORT + len(stories))))
