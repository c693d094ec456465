// Nobody is offered Keep mine without being shown what it would overwrite.
import test_tabs { css }
import server/scenarios { wait }
import ../share/wording { Name, Note }
import ../share/written_task { WrittenTask }
import ./main { play }
import ./helpers/accounts { invited }
import ./helpers/contents { department_named, save_system, set_editors, system_named, with_example }
import ./helpers/tabs { offered, pick, pick_for, press }
import ./helpers/two_editors {
  Change, edit_porter_task, make, make_as_bo, padded, porter_task, questions, save_keeping_mine,
  save_porter_task, two_editors,
}

with scenarios, test_tabs

test "before Keep mine, an editor is shown the system that someone else added" {
  play(() => {
    (ada, bo) = two_editors()
    tab = edit_porter_task(ada)
    pick_for(tab, 3, "Elevators")
    save_porter_task(bo, (edit task) => task.workarounds[2].needs.push("wifi"))
    press(tab, "Save")
    expect porter_task(bo).workarounds[2].needs == ["radios", "wifi"]
    expect questions(tab).contains("Their version needs Two-way radios and Wi-Fi.")
    expect questions(tab).contains("Keep mine would take off Wi-Fi, and add Elevators.")

    press(tab, "Keep mine")
    pick_for(tab, 3, "Wi-Fi")
    press(tab, "Save")
    expect porter_task(bo).workarounds[2].needs == ["radios", "elevators", "wifi"]
    reader = invited("rae").0.open_tab("/")
    reader.click("Hospital network")
    expect offered(reader, "Reach a porter") == "Send a runner to the lodge"
  })
}

test "before keeping her removal of a choice, an editor is shown what someone else made of it" {
  keeps_hers = each(true, false)
  play(() => {
    (ada, bo) = two_editors()
    tab = edit_porter_task(ada)
    tab.click("Remove choice 2")
    save_porter_task(bo, (edit task) => task.workarounds[1].steps = "Page 9999.")
    press(tab, "Save")
    expect questions(tab).contains("Page the head porter Page 9999. Needs Pagers")
    press(tab, if keeps_hers { "Keep mine" } else { "Use theirs" })
    press(tab, "Save")
    expect porter_task(bo).workarounds.any(it => it.steps == "Page 9999.") == not keeps_hers
  })
}

test "the question names the latest systems of its own choice, however it came to be asked" {
  way = each("overtaken", "left and came back", "choice moved", "changed again")
  play(() => {
    admin = with_example()
    tab = edit_porter_task(admin)
    pick_for(tab, 3, "Elevators")
    if way == "overtaken" {
      tab.set_network(:late_request(1s))
      tab.click("Save")
    }

    if way == "left and came back" { press(tab, "Binder") }
    save_porter_task(admin, (edit task) => task.workarounds[2].needs.push("wifi"))
    if way == "left and came back" {
      for link in ["Reach a porter", "Edit"] { press(tab, link) }
    }

    if way != "overtaken" { press(tab, "Save") }
    if way == "choice moved" { press(tab, "Remove choice 1") }
    if way == "changed again" {
      press(tab, "Keep mine")
      save_porter_task(admin, (edit task) => task.workarounds[2].needs = ["wifi", "email"])
      press(tab, "Save")
    }

    theirs: Text = if way == "changed again" {
      "Wi-Fi and Email"
    } else {
      "Two-way radios and Wi-Fi"
    }

    expect questions(tab).contains("Their version needs {theirs}.") and tab.count("Keep mine") == 1
  })
}

test "a question that's overtaken goes, and the next Save asks about all that has been added" {
  play(() => {
    (ada, bo) = two_editors()
    tab = edit_porter_task(ada)
    pick_for(tab, 3, "Elevators")
    save_porter_task(bo, (edit task) => task.workarounds[2].needs.push("wifi"))
    press(tab, "Save")
    expect tab.is_visible("Keep mine")

    save_porter_task(bo, (edit task) => task.workarounds[2].needs.push("tubes"))
    expect not tab.is_visible("Keep mine")
    press(tab, "Save")
    expect porter_task(bo).workarounds[2].needs == ["radios", "wifi", "tubes"]
    expect questions(tab).contains(
      "Their version needs Two-way radios, Wi-Fi, and Pneumatic tubes. Keep mine would take off Wi-Fi and Pneumatic tubes, and add Elevators."
    )
  })
}

test "two questions stay with their own choices when those change places" {
  play(() => {
    admin = with_example()
    tab = edit_porter_task(admin)
    for choice in [1, 2] { pick_for(tab, choice, "Elevators") }
    save_porter_task(admin, (edit task) => {
      task.workarounds[0].needs = ["wifi"]
      task.workarounds[1].needs = ["email"]
    })

    press(tab, "Save")
    make(tab, :move_down)
    for _ in 0..2 {
      expect tab.has_text(css(".workaround-cards > li:nth-child(1)"), "Their version needs Email.")
      expect tab.has_text(css(".workaround-cards > li:nth-child(2)"), "Their version needs Wi-Fi.")
      press(tab, "Save")
    }

    press(tab, css(".workaround-cards > li:nth-child(1) button", text: "Use theirs"))
    for button in ["Keep mine", "Save"] { press(tab, button) }
    expect porter_task(admin).workarounds[..2].map(it => it.needs.join(" "))
      == ["email", "dispatch smartphones elevators"]
  })
}

test "Edit a system names what someone else made it rely on, or took off" {
  play(() => {
    admin = with_example()
    tab = invited("tom", :technician).0.open_tab("/systems/radios")
    tab.click("Edit")
    pick(tab, "Relies on", "Essential power")
    save_system(admin, "Two-way radios", (edit system) => system.relies_on = ["wifi"])
    wait(2s)
    press(tab, "Save")
    expect questions(tab).contains("Their version relies on Wi-Fi.")
    for button in ["Use theirs", "Save", "Edit"] { press(tab, button) }
    expect system_named(admin, "Two-way radios").details.relies_on == ["wifi"]

    pick(tab, "Relies on", "Essential power")
    save_system(admin, "Two-way radios", (edit system) => system.relies_on = [])
    wait(2s)
    press(tab, "Save")
    expect questions(tab).contains("Their version relies on no system.")
    expect questions(tab).contains("Keep mine would add Wi-Fi and Essential power.")
  })
}

test "Edit a department names the editor whom someone else added, or took off" {
  play(() => {
    (admin, (_, ada_id), (_, bo_id)) = (with_example(), invited("ada"), invited("bo"))
    admin_id = department_named("Imaging").details.editors[0]
    tab = admin.open_tab("/departments")
    tab.click("Edit Imaging")
    pick(tab, "Editors", "ada")
    set_editors("Imaging", [admin_id, bo_id])
    wait(2s)
    press(tab, "Save")
    expect questions(tab)
      .contains("is edited by Admin (admin@example.com) and bo (bo@example.com).")

    // The question follows a second change, and Save goes on waiting for its answer.
    set_editors("Imaging", [])
    wait(2s)
    for _ in 0..2 { press(tab, "Save") }
    expect questions(tab).contains("Their version is edited by nobody.")
    expect questions(tab).contains("would add Admin (admin@example.com) and ada (ada@example.com).")
    for button in ["Keep mine", "Save"] { press(tab, button) }
    expect department_named("Imaging").details.editors == [admin_id, ada_id]
  })
}

// What someone would have to read, to know of Bo's change.
fn words_for(change: Change, hers: Change) -> Text {
  match change {
    :rename | :retitle => padded(120)
    :reword => padded(2_000)
    :clear_steps => "no steps"
    :pick => "Wi-Fi"
    :take_off => if hers is :remove { "Needs Porter dispatch" } else { "Ward smartphones" }
    :need_nothing => "no system"
    :remove => "was removed"
    :move_down => "Send a runner to the lodge Book on a ward smartphone"
    :add => "Fax"
  }
}

fn has_change(task: WrittenTask, change: Change) -> Bool {
  first = task.workarounds.first_where(it => it.id == "Book on a ward smartphone")
  match change {
    :rename => task.title == padded(120)
    :retitle => first?.title == padded(120)
    :reword => first?.steps == padded(2_000)
    :clear_steps => first?.steps == ""
    :pick => first?.needs.has("wifi") == true
    :take_off => first?.needs.has("smartphones") == false
    :need_nothing => first?.needs_no_system == true
    :remove => first is none
    :move_down => first is none or task.workarounds.last()?.id == first?.id
    :add => task.workarounds.any(it => it.id == "bo")
  }
}

test "whatever two editors change, one only undoes the other's change after being shown it" {
  set_time_limit(3m)
  (hers, his) = (each(Change.all), each(Change.all))
  play(() => {
    admin = with_example()
    tab = edit_porter_task(admin)
    make(tab, hers)
    save_porter_task(admin, (edit task) => make_as_bo(edit task, his))
    asked = save_keeping_mine(tab)
    expect not tab.address().ends_with("/edit")
    expect has_change(porter_task(admin), his) or asked.contains(words_for(his, hers))
  })
}

test "Keep mine shows each field of a system whole" {
  field = each("Name", "Group", "Note", "Cleared note")
  play(() => {
    admin = with_example()
    tab = admin.open_tab("/systems/radios")
    tab.click("Edit")
    tab.type("Name", "Radios")
    tab.type(css("dialog select"), "operations")
    tab.type("Note", "Mine")
    save_system(admin, "Two-way radios", (edit system) => match field {
      "Name" => system.name = Name(padded(60))
      "Group" => system.kind = :clinical
      "Note" => system.note = Note(padded(300))
      else => system.note = ""
    })

    wait(2s)
    words: Text = match field {
      "Name" => padded(60)
      "Group" => "Clinical"
      "Note" => padded(300)
      else => "no note"
    }

    expect save_keeping_mine(tab).contains(words) and system_named(admin, "Radios").id == "radios"
  })
}
