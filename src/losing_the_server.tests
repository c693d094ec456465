// A binder that's open as its server goes never looks newer than it is.
import test_tabs { BrowserTab, css }
import server/scenarios { becomes_true, kill, move_clock, start, wait }
import ./example { with_example }
import ./keep_mine { edit_porter_task, pick_for, porter_task, press }
import ./main { play }
import ./opening_the_copy { counts, notice, reader_tab }

with scenarios, test_tabs

test "a binder that's left open says how old it is, on screen and on paper, until the server is back" {
  set_time_limit(2m)
  play(() => {
    (_, tab) = (with_example(), reader_tab("rae"))
    tab.click("Hospital network")
    kill()
    wait(1m)
    expect notice(tab) == ["Offline copy, as of Mar 1, 2027, 9:00 AM."]
    expect counts(tab) == ["2", "6", "2"] and not tab.is_visible("Dismiss")

    move_clock(24h * 9)
    wait(1m)
    old_notice: List<Text> = ["Offline copy, as of Mar 1, 2027, 9:00 AM, over a week old."]
    expect notice(tab) == old_notice
    tab.click("Paper copy")
    tab.set_printing(true)
    expect notice(tab) == old_notice and tab.has_text(css("hgroup"), "Paper copy of Mar 1, 2027.")

    start([])
    expect becomes_true(1m, () => notice(tab) == [])
    expect tab.has_text(css("hgroup"), "Paper copy of Mar 10, 2027.")
    tab.set_printing(false)
    tab.click("Binder")
    expect counts(tab) == ["2", "6", "2"]
  })
}

test "a form that's open as the server goes keeps what's in it, and saves once it's back" {
  set_time_limit(2m)
  (address, button, field) = each(
    ("/tasks/new", "", "Task"),
    ("/systems/radios", "Edit", "Name"),
    ("/systems?show=list", "New system", "Name"),
    ("/departments", "Edit Imaging", "Name"),
    ("/people", "Invite someone", "Their name"),
    ("/account", "", "Current password"),
  )

  play(() => {
    admin = with_example()
    (tab, task_tab) = (admin.open_tab(address), edit_porter_task(admin))
    if button != "" { tab.click(button) }
    tab.type(field, "Half done")
    pick_for(task_tab, 3, "Wi-Fi")
    kill()
    wait(1m)
    expect notice(tab).size == 1 and tab.value(field) == "Half done"
    start([])
    expect becomes_true(1m, () => notice(tab) == [] and notice(task_tab) == [])
    expect tab.value(field) == "Half done"
    press(task_tab, "Save")
    expect porter_task(admin).workarounds[2].needs == ["radios", "wifi"]
  })
}
