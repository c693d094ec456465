// A binder that's open as its server goes never looks newer than it is.
import test_tabs { css }
import server/scenarios { becomes_true, kill, move_clock, start, wait }
import ./main { play }
import ./helpers/contents { add_system, with_example }
import ./helpers/tabs {
  Cut, counts, cut_off, notice, pick_for, press, reader_tab, reload_offline, signed_in_tab,
}
import ./helpers/two_editors { edit_porter_task, porter_task, two_editors }

with scenarios, test_tabs

test "a binder that's left open says how old it is, on screen and on paper, until the server is back" {
  set_time_limit(2m)
  play(() => {
    (_, tab) = (with_example(), reader_tab("rae"))
    tab.click("Hospital network")
    kill()
    wait(1m)
    expect notice(tab) == ["Offline copy, as of Mar 1, 2027, 9:00 AM."]
    expect counts(tab) == ["2", "6", "2"] and not tab.is_visible("Dismiss")

    move_clock(24h * 9)
    wait(1m)
    old_notice: List<Text> = ["Offline copy, as of Mar 1, 2027, 9:00 AM, over a week old."]
    expect notice(tab) == old_notice
    tab.click("Paper copy")
    tab.set_printing(true)
    expect notice(tab) == old_notice and tab.has_text(css("hgroup"), "Paper copy of Mar 1, 2027.")

    start([])
    expect becomes_true(1m, () => notice(tab) == [])
    expect tab.has_text(css("hgroup"), "Paper copy of Mar 10, 2027.")
    tab.set_printing(false)
    tab.click("Binder")
    expect counts(tab) == ["2", "6", "2"]
  })
}

test "a form that's open as the server goes keeps what's in it, and saves once it's back" {
  set_time_limit(2m)
  (address, button, field) = each(
    ("/tasks/new", "", "Task"),
    ("/systems/radios", "Edit", "Name"),
    ("/systems?show=list", "New system", "Name"),
    ("/departments", "Edit Imaging", "Name"),
    ("/people", "Invite someone", "Their name"),
    ("/account", "", "Current password"),
  )

  play(() => {
    admin = with_example()
    (tab, task_tab) = (admin.open_tab(address), edit_porter_task(admin))
    if button != "" { tab.click(button) }
    tab.type(field, "Half done")
    pick_for(task_tab, 3, "Wi-Fi")
    kill()
    wait(1m)
    expect notice(tab).size == 1 and tab.value(field) == "Half done"
    start([])
    expect becomes_true(1m, () => notice(tab) == [] and notice(task_tab) == [])
    expect tab.value(field) == "Half done"
    press(task_tab, "Save")
    expect porter_task(admin).workarounds[2].needs == ["radios", "wifi"]
  })
}

fn minutes_past_nine(moment: Moment) -> Int { moment.ms() / 60_000 % 60 }

// The tab is open for long enough that the time of its opening, or of its last stored copy, is
// wrong.
test "however the server is lost, the time is never late, nor over five minutes early" {
  set_time_limit(3m)
  cut = each(Cut.all)
  history = each("quiet", "hidden", "storage is full", "changed at the last moment")
  play(() => {
    (admin, tab) = (with_example(), reader_tab("rae", "/paper"))
    if history == "hidden" { tab.hide() }
    if history == "storage is full" { tab.set_storage_full(true) }
    for _ in 0..14 {
      wait(30s)
      expect notice(tab) == []
    }

    if history == "changed at the last moment" {
      _ = add_system(admin, "Fax")
      wait(100ms)
    }

    lost_at = minutes_past_nine(Clock.now())
    cut_off(tab, cut)
    wait(1m)
    said = notice(tab)
    expect [0, 1, 2, 3, 4].any(early => {
      said == ["Offline copy, as of Mar 1, 2027, 9:{(lost_at - early).zero_pad(2)} AM."]
    })

    move_clock(48h)
    for _ in 0..10 {
      wait(7s)
      expect notice(tab) == said and tab.has_text(css("hgroup"), "Paper copy of Mar 1, 2027.")
    }

    if cut is :dead_server { start([]) } else { tab.set_network(:ok) }
    expect becomes_true(1m, () => notice(tab) == [])
    expect tab.has_text(css("hgroup"), "Paper copy of Mar 3, 2027.")
  })
}

test "an open binder keeps New task as its server stops, and a reloaded one waits for the server" {
  set_time_limit(2m)
  play(() => {
    (_, tab) = (two_editors(), signed_in_tab("ada", "/tasks"))
    kill()
    expect becomes_true(1m, () => notice(tab) == ["Offline copy, as of Mar 1, 2027, 9:00 AM."])
    expect tab.is_visible("New task")

    reload_offline(tab)
    expect notice(tab).size == 1 and tab.is_visible("Reach a porter")
    expect not tab.is_visible("New task")

    start([])
    tab.set_network(:ok)
    expect becomes_true(1m, () => tab.is_visible("New task") and notice(tab) == [])
  })
}
