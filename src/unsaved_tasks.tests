// An editor who comes back to an unsaved task has all of it, or is told what's missing.
import test_tabs { BrowserTab, css }
import server/scenarios { kill, start, wait }
import ./keep_mine { edit_porter_task, pick_for, porter_task, press, save_porter_task, two_editors }
import ./main { play }

with scenarios, test_tabs

fn come_back(tab: BrowserTab) {
  for link in ["Tasks", "Reach a porter", "Edit"] { press(tab, link) }
}

// What the form lists as lost.
fn lost(tab: BrowserTab) -> Text {
  (_, rest) = tab.screen().cut_text("These couldn't be put back:")
  rest else ""
}

fn claims_unsaved_work(tab: BrowserTab) -> Bool {
  ["You typed this earlier", "put back"].any(words => tab.screen().contains(words))
}

test "a pick that can't be put back is named, and nothing is said once the task is saved" {
  ending = each("Save", "Cancel")
  play(() => {
    (ada, bo) = two_editors()
    tab = edit_porter_task(ada)
    pick_for(tab, 3, "Wi-Fi")
    press(tab, "Binder")
    save_porter_task(bo, (edit task) => task.workarounds[2].steps = "Use channel 4.")
    come_back(tab)
    expect tab.value("Steps for choice 3") == "Use channel 4."
    expect lost(tab).contains("Wi-Fi picked for choice 3, “Radio the porters' lodge”")
    expect claims_unsaved_work(tab) and not tab.screen().contains("You typed this earlier")

    pick_for(tab, 3, "Wi-Fi")
    press(tab, ending)
    saved = porter_task(bo).workarounds[2]
    expect saved.steps == "Use channel 4."
    expect saved.needs.join(" ") == if ending == "Save" { "radios wifi" } else { "radios" }
    press(tab, "Edit")
    expect not claims_unsaved_work(tab)
  })
}

test "typing, picks and ticks are all named, even if she left because the server had stopped" {
  set_time_limit(2m)
  reason = each("none", "no server", "a save that got no answer")
  play(() => {
    (ada, bo) = two_editors()
    tab = edit_porter_task(ada)
    pick_for(tab, 3, "Wi-Fi")
    tab.type("What to do for choice 1", "Book on a ward smartphone at once")
    pick_for(tab, 2, "Elevators")
    press(tab, "Needs no system for choice 4")
    pick_for(tab, 4, "Elevators")
    if reason != "none" { kill() }
    if reason == "a save that got no answer" { press(tab, "Save") }
    press(tab, "Binder")
    if reason != "none" {
      wait(1m)
      tab.close()
      start([])
    }

    save_porter_task(bo, (edit task) => task.workarounds[2].steps = "Use channel 4.")
    again = edit_porter_task(ada)
    wait(15s)
    for words in [
      "Book on a ward smartphone at once",
      "Elevators picked for choice 2, “Page the head porter”",
      "Wi-Fi picked for choice 3, “Radio the porters' lodge”",
      "Elevators picked for choice 4, “Send a runner to the lodge”",
      "Needs no system unticked for choice 4, “Send a runner to the lodge”",
    ] {
      expect lost(again).contains(words)
    }

    if reason == "none" { tab.close() }
    for button in ["Save", "Edit"] { press(again, button) }
    expect not claims_unsaved_work(again)
  })
}
