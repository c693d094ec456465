// The list of tasks, and each task's own screen.
import calls { Edit }
import test_tabs { BrowserTab, css }
import server/scenarios { becomes_true, kill, start, wait }
import ../share/written_task { WrittenTask }
import ./main { play }
import ./routine_tasks
import ./helpers/accounts { signed_in }
import ./helpers/contents { all_tasks, as_written, editor_of, task_named, with_example }
import ./helpers/tabs { open_task }

with scenarios, test_tabs

fn column(tab: BrowserTab, number: Int) -> List<Text> {
  tab.texts(css("tbody td:nth-child({number})"))
}

test "the list gives each task's department, workarounds and weak points" {
  play(() => {
    expect signed_in("admin").open_tab("/tasks").is_visible("No tasks have been listed yet.")
    tab = with_example().open_tab("/tasks")
    expect column(tab, 1)[5..8]
      == ["Get an urgent medicine", "Move a bed between floors", "Reach a porter"]
    expect column(tab, 2)[5..8] == ["Pharmacy", "Portering", "Portering"]
    expect column(tab, 3) == ["2", "2", "2", "3", "3", "3", "2", "4", "2", "3"]
    expect column(tab, 4) == ["None", "1", "4", "None", "None", "None", "2", "None", "2", "None"]
    tab.click("Move a bed between floors")
    expect tab.texts(css("h3")) == ["Book a two-porter move", "Radio the elevator marshal"]
    expect tab.texts(css("summary")) == ["Elevators", "Essential power"]
  })
}

test "a task's own screen doesn't give the steps of a workaround that the ticks rule out" {
  play(() => {
    tab = with_example().open_tab("/")
    tab.click("Desk phones")
    tab.set_network(each(:ok, :offline))
    tab.click("Reach a porter")
    wait(3s)  // Offline, the page tries the server before it draws from what it has.
    expect tab.texts(css("h3"))
      == ["Book on a ward smartphone", "Radio the porters' lodge", "Send a runner to the lodge"]
    expect tab.is_visible("Your ticks rule out 1 workaround here.")
      and tab.is_disabled("Still correct")
    expect not tab.screen().contains("pager 2050")
    tab.click("Clear ticks")
    expect tab.screen().contains("pager 2050")
  })
}

test "only its department's editors get a task's buttons" {
  play(() => {
    (admin, (eve, _)) = (with_example(), editor_of("Wards", "eve"))
    for button in ["Remove", "Still correct"] {
      expect open_task(admin, "Reach a porter").is_visible(button)
      expect not open_task(eve, "Reach a porter").is_visible(button)
    }
  })
}

test "an example that's confirmed is up to date" {
  play(() => {
    tab = open_task(with_example(), "Reach a porter")
    expect tab.texts(css(".upkeep .status")) == ["Example"]
    tab.click("Still correct")
    expect tab.texts(css(".upkeep p"))
      == ["Up to date", "Checked by Admin on Mar 1, 2027.", "If something is wrong, tell Admin."]
    tab.click("Tasks")
    expect column(tab, 5)[6..8] == ["Never", "Mar 1, 2027"]
    expect column(tab, 6)[6..8] == ["Example", "Up to date"]
  })
}

test "a task isn't confirmed at the first press if it changed while the screen was open" {
  play(() => {
    admin = with_example()
    (tab, task) = (open_task(admin, "View a scan"), task_named(admin, "View a scan"))
    _ = admin.send(
      Server.routine_tasks.update(
        task.id,
        Edit.of(WrittenTask(task.details), as_written("View a scan")),
      )
    )
    wait(2s)
    tab.click("Still correct")
    expect tab.has_text(css("body"), "has changed since")
  })
}

test "an editor removes a task, and someone who has it open is told" {
  play(() => {
    admin = with_example()
    (tab, other) =
      (open_task(admin, "View a scan"), open_task(editor_of("Wards", "eve").0, "View a scan"))
    tab.click("Remove")
    tab.click("Cancel")
    expect all_tasks(admin).size == 10
    wait(1s)
    tab.click("Remove")
    tab.click("Remove task")
    expect tab.address() == "/tasks" and column(tab, 1).size == 9
    expect becomes_true(2s, () => other.is_visible("That task isn't in the binder."))
  })
}

test "a task that nobody has checked for a year says so, on the screen and on paper" {
  play(() => {
    (eve, wards) = editor_of("Wards", "eve")
    _ = eve.send(Server.routine_tasks.add(wards, as_written("Order linen")))
    kill()
    wait(24h * 367)
    start([])
    tab = signed_in("eve").open_tab("/tasks")
    expect column(tab, 6) == ["Due for a check"]
    tab.visit("/paper")
    expect tab.is_visible("Checked Mar 1, 2027")
      and tab.screen().contains("Paper copy of Mar 2, 2028.")
    tab.click("Tasks")
    tab.click("Order linen")
    tab.click("Still correct")
    expect tab.texts(css(".upkeep p"))[..2] == ["Up to date", "Checked by eve on Mar 2, 2028."]
  })
}

test "a task's own screen and the paper copy say what to do when no workaround is left" {
  play(() => {
    tab = with_example().open_tab("/")
    tab.click("Elevators")
    tab.click(each("Move a bed between floors", "Paper copy"))
    expect tab.screen().contains("the person in charge of your area")
  })
}
