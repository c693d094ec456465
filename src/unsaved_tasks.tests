// An editor who comes back to an unsaved task has all of it, or is told what's missing.
import test_server
import test_tabs { BrowserTab }
import server/scenarios { becomes_true, kill, start, wait }
import ../share/written_task { WrittenTask }
import ./main { play }
import ./helpers/contents { with_example }
import ./helpers/tabs { counts, notice, pick_for, press, signed_in_tab }
import ./helpers/two_editors {
  Change, edit_porter_task, make, make_as_bo, porter_task, save_keeping_mine, save_porter_task,
  two_editors,
}

with scenarios, test_tabs

fn come_back(tab: BrowserTab) {
  for link in ["Tasks", "Reach a porter", "Edit"] { press(tab, link) }
}

// What the form lists below its fields, if it says that something is lost.
fn lost(tab: BrowserTab) -> Text {
  (above, below) = tab.screen().cut_text("[Add a workaround]")
  if above.contains("couldn't be put back") { below else "" } else { "" }
}

fn claims_unsaved_work(tab: BrowserTab) -> Bool {
  ["You typed this earlier", "put back"].any(words => tab.screen().contains(words))
}

test "a pick that can't be put back is named, and nothing is said once the task is saved" {
  ending = each("Save", "Cancel")
  play(() => {
    (ada, bo) = two_editors()
    tab = edit_porter_task(ada)
    pick_for(tab, 3, "Wi-Fi")
    press(tab, "Binder")
    save_porter_task(bo, (edit task) => task.workarounds[2].steps = "Use channel 4.")
    come_back(tab)
    expect tab.value("Steps for choice 3") == "Use channel 4."
    expect lost(tab).contains("Wi-Fi picked for choice 3, “Radio the porters' lodge”")
    expect claims_unsaved_work(tab) and not tab.screen().contains("You typed this earlier")

    pick_for(tab, 3, "Wi-Fi")
    press(tab, ending)
    saved = porter_task(bo).workarounds[2]
    expect saved.steps == "Use channel 4."
    expect saved.needs.join(" ") == if ending == "Save" { "radios wifi" } else { "radios" }
    press(tab, "Edit")
    expect not claims_unsaved_work(tab)
  })
}

test "typing, picks and ticks are all named, even if she left because the server had stopped" {
  set_time_limit(2m)
  reason = each("none", "no server", "a save that got no answer")
  play(() => {
    (ada, bo) = two_editors()
    tab = edit_porter_task(ada)
    pick_for(tab, 3, "Wi-Fi")
    tab.type("What to do for choice 1", "Book on a ward smartphone at once")
    pick_for(tab, 2, "Elevators")
    press(tab, "Needs no system for choice 4")
    pick_for(tab, 4, "Elevators")
    if reason != "none" { kill() }
    if reason == "a save that got no answer" { press(tab, "Save") }
    press(tab, "Binder")
    if reason != "none" {
      wait(1m)
      tab.close()
      start([])
    }

    save_porter_task(bo, (edit task) => task.workarounds[2].steps = "Use channel 4.")
    again = edit_porter_task(ada)
    wait(15s)
    for words in [
      "Book on a ward smartphone at once",
      "Elevators picked for choice 2, “Page the head porter”",
      "Wi-Fi picked for choice 3, “Radio the porters' lodge”",
      "Elevators picked for choice 4, “Send a runner to the lodge”",
      "Needs no system unticked for choice 4, “Send a runner to the lodge”",
    ] {
      expect lost(again).contains(words)
    }

    if reason == "none" { tab.close() }
    for button in ["Save", "Edit"] { press(again, button) }
    expect not claims_unsaved_work(again)
  })
}

fn has_her_change(task: WrittenTask, change: Change) -> Bool {
  first = task.workarounds.first_where(it => it.id == "Book on a ward smartphone")
  match change {
    :rename => task.title == "Find a porter"
    :retitle => first?.title == "Book at once"
    :reword => first?.steps == "Ask Ada."
    :clear_steps => first?.steps == ""
    :pick => first?.needs.has("elevators") == true
    :take_off => first?.needs.has("dispatch") == false
    :need_nothing => first?.needs_no_system == true
    :remove => first is none
    :move_down => task.workarounds[0].id == "Page the head porter"
    :add =>
      task.workarounds.any(it => it.title == "Wave from the door" and it.needs == ["printers"])
  }
}

// What she would have to read, to make her change again.
fn words_for(change: Change) -> List<Text> {
  match change {
    :rename => ["Find a porter"]
    :retitle => ["Book at once"]
    :reword => ["Ask Ada."]
    :clear_steps => ["Steps cleared for choice 1"]
    :pick => ["Elevators picked for choice 1"]
    :take_off => ["Porter dispatch left off choice 1"]
    :need_nothing => ["Ward smartphones left off", "Needs no system ticked for choice 1"]
    :remove => ["“Book on a ward smartphone” removed"]
    :move_down => ["moved", "“Page the head porter”, “Book on a ward smartphone”, “Radio"]
    :add => ["Choice 5, “Wave from the door”, added", "Printers picked for choice 5"]
  }
}

// With `his` as none, they both change a third choice, which puts all of her draft at risk.
test "whatever an editor left unsaved and whatever was saved meanwhile, she has it or is told" {
  set_time_limit(3m)
  hers = each(Change.all)
  his: Change? = each(none, :reword, :pick, :remove, :move_down, :add)
  play(() => {
    admin = with_example()
    tab = edit_porter_task(admin)
    if his is none { pick_for(tab, 3, "Internet link") }
    make(tab, hers)
    press(tab, "Binder")
    save_porter_task(admin, (edit task) => match his {
      some(change) => make_as_bo(edit task, change)
      none => task.workarounds[2].steps = "Use channel 4."
    })

    come_back(tab)
    (named, says_it_is_back) = (lost(tab), tab.screen().contains("You typed this earlier"))
    _ = save_keeping_mine(tab)
    is_back = has_her_change(porter_task(admin), hers)
    expect is_back or (words_for(hers).all(it => named.contains(it)) and not says_it_is_back)
    press(tab, "Edit")
    expect not claims_unsaved_work(tab)
  })
}

test "work that's undone, or that someone else has saved, isn't claimed as unsaved" {
  way = each("undone", "undone in another order", "saved by Bo")
  play(() => {
    admin = with_example()
    tab = edit_porter_task(admin)
    if way == "undone in another order" {
      make(tab, :take_off)
      pick_for(tab, 1, "Porter dispatch")
    } else {
      pick_for(tab, 1, "Elevators")
    }

    if way == "undone" { press(tab, "Remove: Elevators") }
    press(tab, "Binder")
    save_porter_task(admin, (edit task) => if way == "saved by Bo" {
      task.workarounds[0].needs.push("elevators")
    } else {
      make_as_bo(edit task, :reword)
    })

    come_back(tab)
    if way == "undone in another order" {
      expect lost(tab).contains("The same systems picked again for choice 1")
      expect not tab.screen().contains("You typed this earlier")
    } else {
      expect not claims_unsaved_work(tab)
    }
  })
}

test "of two tabs' unsaved tasks, one may be back and the other lost, but a waiting one is kept" {
  is_lost = each(true, false)
  play(() => {
    admin = with_example()
    tabs = [edit_porter_task(admin), edit_porter_task(admin)]
    pick_for(tabs[0], 3, "Wi-Fi")
    wait(2s)
    pick_for(tabs[1], 2, "Elevators")
    wait(2s)
    expect lost(tabs[1]) == ""
    for tab in tabs { tab.close() }
    if is_lost {
      save_porter_task(admin, (edit task) => task.workarounds[2].steps = "Use channel 4.")
    }

    tab = edit_porter_task(admin)
    wait(2s)
    expect tab.screen().contains("Wi-Fi picked for choice 3")
      and tab.is_visible("Remove: Elevators")
    expect (lost(tab) != "") == is_lost
    for button in ["Save", "Edit"] { press(tab, button) }
    expect porter_task(admin).workarounds[1].needs == ["pagers", "elevators"]
    expect claims_unsaved_work(tab) == not is_lost
      and tab.is_visible("Remove: Wi-Fi") == not is_lost
  })
}

test "a lost pick names its choice as the form numbers it, however often she had come and gone" {
  reloads = each(0..3)
  play(() => {
    admin = with_example()
    tab = edit_porter_task(admin)
    press(tab, "Remove choice 1")
    pick_for(tab, 2, "Wi-Fi")
    for _ in 0..reloads {
      tab.reload()
      wait(2s)
    }

    tab.close()
    save_porter_task(admin, (edit task) => task.workarounds[2].steps = "Use channel 4.")
    again = edit_porter_task(admin)
    wait(2s)
    expect lost(again).contains("Wi-Fi picked for choice 3, “Radio the porters' lodge”")
    expect lost(again).contains("“Book on a ward smartphone” removed")
  })
}

test "a tick and an unsaved pick outlast a restart, and a page that's opened from the copy" {
  set_time_limit(2m)
  play(() => {
    ((_, bo), tab) = (two_editors(), signed_in_tab("ada"))
    tab.click("Hospital network")
    come_back(tab)
    pick_for(tab, 3, "Wi-Fi")
    press(tab, "Binder")
    kill()
    start([])

    tab.set_network(:lost_request(test_server.every_time), only: "/_calls/")
    tab.reload()
    wait(5s)
    expect notice(tab).size == 1 and tab.is_checked("Hospital network")
    expect counts(tab) == ["2", "6", "2"]

    tab.set_network(:ok)
    expect becomes_true(1m, () => notice(tab) == [])
    come_back(tab)
    expect tab.is_visible("Remove: Wi-Fi")
    press(tab, "Save")
    expect porter_task(bo).workarounds[2].needs == ["radios", "wifi"]
  })
}
