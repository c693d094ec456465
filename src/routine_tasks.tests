import calls { Edit, Seen }
import tasks
import server/scenarios { kill, start, wait }
import ../share/wording { Title }
import ./departments
import ./main { play }
import ./systems
import ./helpers/accounts { invited, signed_in }
import ./helpers/contents {
  add_editor, add_system, all_tasks, as_seen, as_written, department_named, editor_of, set_editors,
  system_named, task_named,
}

with scenarios

test "an editor adds, changes and removes their department's task" {
  play(() => {
    ((eve, wards), (rae, _)) = (editor_of("Wards", "eve"), invited("rae"))
    id = eve.send(Server.routine_tasks.add(wards, as_written("Order linen")))
    expect task_named(rae, "Order linen").department_id == wards
    change = Edit.of(as_written("Order linen"), as_written("Order sheets"))
    _ = eve.send(Server.routine_tasks.update(id, change))
    eve.send(Server.routine_tasks.remove(as_seen(task_named(rae, "Order sheets"))))
    expect all_tasks(rae).is_empty()
    expect eve.send(Server.routine_tasks.update(id, change)) fails e
      and e.message == "That task has been removed."
  })
}

test "nobody else changes a department's tasks, not even an admin or a former editor" {
  play(() => {
    (eve, wards) = editor_of("Wards", "eve")
    _ = eve.send(Server.routine_tasks.add(wards, as_written("Order linen")))
    task = task_named(eve, "Order linen")
    set_editors("Wards", [])
    outsiders = [eve, editor_of("Labs", "lee").0, invited("tom", :technician).0, signed_in("admin")]
    for outsider in outsiders {
      replies = [
        outsider.post_call(Server.routine_tasks.add(wards, as_written("Order tea"))),
        outsider.post_call(
          Server.routine_tasks.update(
            task.id,
            Edit.of(WrittenTask(task.details), as_written("Tea")),
          )
        ),
        outsider.post_call(Server.routine_tasks.confirm(as_seen(task))),
        outsider.post_call(Server.routine_tasks.remove(as_seen(task))),
      ]

      expect replies.all(it => it.status() == 403 and it.contains("Only this department's editors"))
      expect all_tasks(outsider) == [task]
    }
  })
}

test "a task's name is its own within its department, and its systems have to exist" {
  play(() => {
    ((eve, wards), (lee, labs)) = (editor_of("Wards", "eve"), editor_of("Labs", "lee"))
    _ = eve.send(Server.routine_tasks.add(wards, as_written("Order linen")))
    _ = lee.send(Server.routine_tasks.add(labs, as_written("Order linen")))
    expect eve.send(Server.routine_tasks.add(wards, as_written("order LINEN"))) fails e
      and e.message.contains("already has a task")
    expect eve.send(Server.routine_tasks.add(wards, as_written("Call", ["gone"]))) fails e
      and e.message.contains("just been removed")
  })
}

test "a task keeps the systems that it needs, and its department, from being removed" {
  play(() => {
    ((eve, wards), admin) = (editor_of("Wards", "eve"), signed_in("admin"))
    _ = eve.send(Server.routine_tasks.add(wards, as_written("Call", [add_system(admin, "Phones")])))
    expect admin.send(Server.systems.remove(Seen.of(system_named(admin, "Phones")))) fails e
      and e.message == "A workaround for “Call” needs Phones, so it can't be removed."
    expect admin.send(Server.departments.remove(Seen.of(department_named("Wards")))) fails e
      and e.message.contains("still has tasks")
  })
}

test "confirming a task records who and when, unless it has changed since they saw it" {
  play(() => {
    ((eve, wards), (fay, fay_id)) = (editor_of("Wards", "eve"), invited("fay"))
    add_editor("Wards", fay_id)
    id = eve.send(Server.routine_tasks.add(wards, as_written("Order linen")))
    seen = task_named(fay, "Order linen")
    _ = eve.send(
      Server.routine_tasks.update(id, Edit.of(WrittenTask(seen.details), as_written("Order tea")))
    )
    expect fay.send(Server.routine_tasks.confirm(as_seen(seen))) fails e
      and e.code == "changed_elsewhere"
    expect fay.send(Server.routine_tasks.remove(as_seen(seen))) fails e
      and e.code == "changed_elsewhere"

    wait(1h)
    fay.send(Server.routine_tasks.confirm(as_seen(task_named(fay, "Order tea"))))
    (first, latest) = (seen.checked else never, task_named(eve, "Order tea").checked else never)
    expect first.name == "eve" and latest.name == "fay" and latest.at - first.at >= 1h
  })
}

test "of several edits at once from the same version, just one is saved" {
  play(() => {
    (eve, wards) = editor_of("Wards", "eve")
    id = eve.send(Server.routine_tasks.add(wards, as_written("Order")))
    titles: List<Title> = ["Order tea", "Order milk", "Order linen"]
    simulate(only: [], () => {
      replies = tasks.map_index(3, i => {
        eve.post_call(
          Server.routine_tasks.update(id, Edit.of(as_written("Order"), as_written(titles[i])))
        )
      })

      expect replies.count(reply => reply.status() == 200) == 1
      winner = replies.find_where(reply => reply.status() == 200) else never
      expect all_tasks(eve)[0].details.title == titles[winner]
    })
  })
}

test "a task is added once, even if the server crashes and the call is sent again" {
  play(() => {
    (eve, wards) = editor_of("Wards", "eve")
    same_call = eve.with_header("idempotency-key", "k1")
    adding = Server.routine_tasks.add(wards, as_written("Order linen"))
    _ = simulate(() => same_call.post_call(adding))
    id = same_call.send(adding)
    kill()
    start([])
    expect all_tasks(eve).map(it => it.id) == [id]
  })
}

test "the server refuses a patient's details, and a task with no workaround, from any caller" {
  play(() => {
    (eve, wards) = editor_of("Wards", "eve")
    good =
      `{"department_id":"ID","written":{"title":"Order","workarounds":[WAY]}}`.replace("ID", wards)
    way = `{"id":"1","title":"Ring","steps":"Dial","needs_no_system":true}`
    post = "/_calls/routine_tasks/add"

    (field, number) = (each("Order", "Ring", "Dial"), each("MRN 4410298", "MRN: AB123456"))
    reply = eve.post(post, good.replace("WAY", way).replace(field, number))
    expect reply.status() == 400 and reply.contains("mustn't hold patient information")
    expect eve.post(post, good.replace("WAY", each("", "{way},{way}"))).status() == 400
    expect all_tasks(eve).is_empty()
    expect eve.post(post, good.replace("WAY", way)).status() == 200
  })
}
