import calls { Edit, Seen }
import server/access_test { Customer }
import server/scenarios { TestClient, anonymous }
import server/two_worlds
import ../share/example_removal { Removal }
import ../share/model { SystemDetails }
import ../share/wording { Name, Title }
import ../share/written_task { WrittenTask }
import ./example
import ./main { play }
import ./people { SeenRole }
import ./routine_tasks { SeenTask }
import ./systems
import ./helpers/accounts { invited, signed_in }
import ./helpers/contents { add_department, set_editors, system_details, task_details }

// Everyone shares one binder, so this is about roles. It finds each export by itself, and fails if
// someone can use one that isn't listed for them below.
test "each route refuses those who may not use it" with scenarios {
  set_time_limit(5m)
  access_test.run(play, set_up_users, [
    :shared("/_calls/account/join"),
    :shared("/_calls/reset/*"),
    :shared("/_calls/binder/contents"),
    :shared_input("/_calls/routine_tasks/*", "needs"),  // Any workaround may need any system.
  ])
}

// This plays a scene twice, changing only a secret, and fails if any route then sends an outsider
// something different.
test "only an admin can tell what someone's email address is" with scenarios {
  set_time_limit(5m)
  two_worlds.run(play, worlds => {
    (admin, (bo, _)) = (signed_in("admin"), invited("bo", :technician))
    (eve, eve_id) = invited("eve")
    _ = worlds.secretly_either(
      owner: admin,
      outsiders: [bo, eve, anonymous()],
      () => admin.post_call(Server.people.invite("Ann", "ann@example.com", :reader)),
      () => admin.post_call(Server.people.invite("Ann", "amy@example.com", :reader)),
    )

    // The binder names a department's editors, which is the likeliest place for an address to show.
    ann = admin.send(Server.people.list()).first_where(it => it.name == "Ann") else never
    write_tasks(eve, add_department("Wards", [ann.id, eve_id]), record_systems(bo, "bo"), "eve")
    removing = Server.example.remove(Removal { task_ids: [], system_ids: [] })
    for outsider in [bo, eve] {
      expect outsider.send(Server.example.load()) fails e and e.kind is :forbidden
      expect outsider.send(removing) fails e and e.kind is :forbidden
    }

    expect anonymous().send(Server.example.load()) fails e and e.kind is :signed_out
    expect anonymous().send(removing) fails e and e.kind is :signed_out
  })
}

// What a role may use comes after `except`, so that a route that's added later is refused too.
const not_for_visitors = """
  /_calls/* except /_calls/account/join /_calls/account/sign_in /_calls/reset/* /_calls/session
  /_calls/sign_out
  """

const not_for_readers = "{not_for_visitors} /_calls/account/* /_calls/binder/contents"
const not_for_editors = "{not_for_readers} /_calls/routine_tasks/*"
const not_for_technicians = "{not_for_readers} /_calls/systems/*"

// This is called for each of two users, on one server.
fn set_up_users(name: Str) -> Customer {
  (reader, signed_out, admin) = (invited(name).0, invited("old-{name}").0, signed_in("admin"))
  expect signed_out.post("/_calls/sign_out", "").status() == 204
  (leaver, leaver_id) = invited("left-{name}", :admin)
  admin.send(Server.people.set_disabled(leaver_id, true))
  technician = invited("technician-{name}", :technician).0
  system_id = record_systems(technician, name)
  (editor, editor_id) = invited("editor-{name}")
  write_tasks(editor, appoint_editor(editor_id, name), system_id, name)
  change_roles(admin, invited("promoted-{name}").1)
  Customer {
    people: [copy editor, copy reader],
    staff: [admin, copy technician],
    staff_only: [
      "/_calls/departments/*", "/_calls/example/*", "/_calls/people/*", "/_calls/systems/*",
    ],
    refused: [
      (signed_out, not_for_visitors),
      (leaver, not_for_visitors),
      (reader, not_for_readers),
      (editor, not_for_editors),
      (technician, not_for_technicians),
    ],
  }
}

// The test copies requests that have worked, so these functions send some.
fn record_systems(technician: TestClient, name: Str) -> Text {
  details = system_details(unique_name("Power", name))
  id = technician.send(Server.systems.add(details))
  change = Edit.of(details, SystemDetails { ..details, note: "Mains" })
  _ = technician.send(Server.systems.update(id, change))
  id
}

// This ends where it began, so that its first request would work again.
fn change_roles(admin: TestClient, id: Text) {
  var was = Role.reader
  for role in [Role.technician, :admin, :reader] {
    admin.send(Server.people.set_role(Seen.of(SeenRole { id, role: was }), role))
    was = role
  }
}

fn appoint_editor(editor_id: Text, name: Str) -> Text {
  department = unique_name("Wards", name)
  id = add_department(department, [editor_id])
  set_editors(department, [])
  set_editors(department, [editor_id])
  id
}

fn write_tasks(editor: TestClient, department_id: Text, system_id: Text, name: Str) {
  for what in ["Linen", "Meals"] {
    needs: List<Text> = if what == "Linen" { [] } else { [system_id] }
    details = task_details(Title.of("{what} {name}") else panic("that's short"), needs)
    written = WrittenTask(details)
    id = editor.send(Server.routine_tasks.add(department_id, written))
    _ = editor.send(Server.routine_tasks.update(id, Edit.of(written, written)))
    seen = Seen.of(SeenTask { id, details })
    editor.send(Server.routine_tasks.confirm(seen))
    if what == "Linen" { editor.send(Server.routine_tasks.remove(seen)) }
  }
}

fn unique_name(what: Str, name: Str) -> Name { Name.of("{what} {name}") else panic("that's short") }
