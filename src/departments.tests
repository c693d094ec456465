import calls { Edit, Seen }
import server/saved_state
import server/scenarios
import ./account
import ./main { play }
import ./people
import ./routine_tasks
import ./helpers/accounts { invited, signed_in }
import ./helpers/contents {
  add_department, as_written, contents_for, department_named, editor_of, set_editors,
}
import ./helpers/twins { saved_with_twins }

with scenarios

test "an admin chooses a department's editors, and everyone can see who they are" {
  play(() => {
    ((eve, pharmacy), (rae, rae_id)) = (editor_of("Pharmacy", "eve"), invited("rae"))
    expect eve.send(Server.account.me()).edits == [pharmacy]
    expect rae.send(Server.account.me()).edits.is_empty()
    expect contents_for(rae).departments[0].editor_names == ["eve"]

    set_editors("Pharmacy", [rae_id])
    expect eve.send(Server.account.me()).edits.is_empty()
    expect rae.send(Server.account.me()).edits == [pharmacy]
  })
}

test "nobody but an admin can make themselves an editor" {
  play(() => {
    (tom, tom_id) = invited("tom", :technician)
    _ = add_department("Pharmacy")
    seen = department_named("Pharmacy")
    with_tom = DepartmentDetails { name: "Pharmacy", editors: [tom_id] }
    expect tom.send(Server.departments.update(seen.id, Edit.of(seen.details, with_tom))) fails e
      and e.kind is :forbidden
  })
}

test "a department needs a name of its own, and editors who have accounts" {
  play(() => {
    _ = add_department("Pharmacy")
    expect add_department("pharmacy") fails e and e.message.contains("already a department")
    expect add_department("Wards", ["nobody"]) fails e and e.message.contains("no longer has")
  })
}

test "a department isn't removed from a screen that's out of date" {
  play(() => {
    (admin, _) = (signed_in("admin"), editor_of("Pharmacy", "eve"))
    seen = department_named("Pharmacy")
    set_editors("Pharmacy", [])
    expect admin.send(Server.departments.remove(Seen.of(seen))) fails e
      and e.code == "changed_elsewhere"
    admin.send(Server.departments.remove(Seen.of(department_named("Pharmacy"))))
    expect admin.send(Server.departments.list()).is_empty()
  })
}

test "a form that's out of date doesn't give a department its old editors back" {
  play(() => {
    (admin, _) = (signed_in("admin"), editor_of("Pharmacy", "eve"))
    seen = department_named("Pharmacy")
    set_editors("Pharmacy", [])
    renaming = Edit.of(seen.details, DepartmentDetails { ..seen.details, name: "Dispensary" })
    expect admin.send(Server.departments.update(seen.id, renaming)) fails e
      and e.code == "changed_elsewhere"
    expect department_named("Pharmacy").details.editors.is_empty()
  })
}

test "withdrawing an invitation takes that person off every department" {
  play(() => {
    (admin, (_, eve_id)) = (signed_in("admin"), invited("eve"))
    admin.send(Server.people.invite("Zed", "zed@example.com", :reader))
    zed = admin.send(Server.people.list()).first_where(it => it.name == "Zed") else never
    _ = add_department("Pharmacy", [zed.id, eve_id])
    admin.send(Server.people.withdraw(zed.id))
    expect department_named("Pharmacy").details.editors == [eve_id]
  })
}

test "someone who has left is no longer named as an editor, and their department's tasks stay" {
  play(() => {
    (admin, (eve, wards)) = (signed_in("admin"), editor_of("Wards", "eve"))
    _ = eve.send(Server.routine_tasks.add(wards, as_written("Order linen")))
    admin.send(Server.people.set_disabled(department_named("Wards").details.editors[0], true))
    contents = contents_for(admin)
    expect contents.departments[0].editor_names.is_empty() and contents.tasks.size == 1
  })
}

test "someone who was disabled after they were picked isn't made an editor" {
  play(() => {
    (admin, (_, eve_id)) = (signed_in("admin"), invited("eve"))
    admin.send(Server.people.set_disabled(eve_id, true))
    expect add_department("Wards", [eve_id]) fails e and e.message.contains("no longer has")
  })
}

type Step = add_department | edit_department | disable | enable | withdraw

// Any step may be refused. Zed never accepts his invitation, so it can be withdrawn.
test "after any three steps by admins, every editor has an account that isn't disabled" {
  set_time_limit(2m)
  steps = [each(Step.all), each(Step.all), each(Step.all)]
  play(() => {
    admin = signed_in("admin")
    admin.send(Server.people.invite("Zed", "zed@example.com", :reader))
    zed = admin.send(Server.people.list()).first_where(it => it.name == "Zed") else never
    _ = add_department("Wards")
    for step in steps {
      match step {
        :add_department => _ = add_department("Labs", [zed.id]) catch _ { "" }
        :edit_department => set_editors("Wards", [zed.id]) catch _ {}
        :disable => _ = admin.post_call(Server.people.set_disabled(zed.id, true))
        :enable => _ = admin.post_call(Server.people.set_disabled(zed.id, false))
        :withdraw => _ = admin.post_call(Server.people.withdraw(zed.id))
      }

      enabled = admin.send(Server.people.list()).filter(it => not it.is_disabled).map(it => it.id)
      editors = admin.send(Server.departments.list()).flat_map(it => it.details.editors)
      expect editors.all(id => enabled.has(id))
    }
  })
}

test "a department that's already saved as a twin can keep its name, but not take the other's" {
  (db, tx) = (saved_with_twins(), saved_state.fake_tx("ada", Moment.epoch(), 0))
  expect check_details(db, tx, "second", DepartmentDetails { name: "Main  theatres" }) succeeds
  expect check_details(db, tx, "second", DepartmentDetails { name: "Main theatres" }) fails _
}
