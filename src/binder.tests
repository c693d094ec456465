import test_tabs
import server/scenarios { anonymous }
import ../share/model { TaskDetails, Workaround, Workarounds }
import ../share/wording { Name, Title }
import ../share/written_task { WrittenTask }
import ./main { play }
import ./routine_tasks
import ./helpers/accounts { invited, signed_in }
import ./helpers/contents { add_department, add_system, as_written, contents_for, editor_of }

test "a new binder is empty, and nobody reads it without signing in" with scenarios, test_tabs {
  play(() => {
    expect invited("ann").0.open_tab("/systems").is_visible("No systems have been recorded yet.")
    expect anonymous().send(Server.binder.contents()) fails e and e.kind is :signed_out
  })
}

test "the binder is in order of name, whatever the case, and workarounds keep their own order"
    with scenarios {
  play(() => {
    ((eve, wards), admin) = (editor_of("wards", "eve"), signed_in("admin"))
    _ = (add_department("X-ray"), add_department("Labs"))
    (power, lifts) = (add_system(admin, "Power"), add_system(admin, "lifts"))
    _ = add_system(admin, "Fax", [power, lifts])
    workarounds: Workarounds = [
      Workaround { id: "b", title: "Walk", needs: [power, lifts] },
      Workaround { id: "c", title: "Ask" },
      Workaround { id: "a", title: "Ring", needs: [lifts] },
    ]
    _ = eve.send(Server.routine_tasks.add(wards, WrittenTask(TaskDetails {
      title: "Order tea",
      workarounds,
    })))

    _ = eve.send(Server.routine_tasks.add(wards, as_written("move a bed")))

    contents = contents_for(eve)
    expect contents.systems.map(it => Text(it.details.name)) == ["Fax", "lifts", "Power"]
    expect contents.systems[0].details.relies_on == [power, lifts]
    expect contents.departments.map(it => it.name) == ["Labs", "wards", "X-ray"]
    expect contents.tasks.map(it => Text(it.details.title)) == ["move a bed", "Order tea"]
    expect contents.tasks[1].details.workarounds == workarounds
  })
}

// The binder is read through an index of names, and this character's key is 18 characters long.
test "a name with the longest key isn't left out of the binder" with scenarios {
  play(() => {
    (name, title) = (Name.of("ﷺ".repeat(60)) else never, Title.of("ﷺ".repeat(120)) else never)
    (eve, department) = editor_of(name, "eve")
    _ = add_system(signed_in("admin"), name)
    _ = eve.send(Server.routine_tasks.add(department, as_written(title)))
    contents = contents_for(eve)
    expect (contents.systems.size, contents.departments.size, contents.tasks.size) == (1, 1, 1)
  })
}
