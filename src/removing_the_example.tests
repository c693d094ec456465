// What the server does when it's asked to remove the example.
import tasks
import server/scenarios { TestClient, anonymous, kill, start }
import ../share/example_removal { Removal }
import ../share/model { Binder }
import ./example
import ./main { play }
import ./routine_tasks
import ./helpers/accounts { invited, signed_in }
import ./helpers/contents {
  add_editor, add_system, as_seen, as_written, contents_for, department_named, remove_departments,
  save_system, sizes, still_correct, task_named, with_example,
}

with scenarios

// A caller may name anything, so this names all that's in the binder, labeled or not.
fn everything(someone: TestClient) -> Removal {
  contents = contents_for(someone)
  Removal {
    task_ids: contents.tasks.map(it => it.id),
    system_ids: contents.systems.map(it => it.id),
  }
}

fn remove_example(admin: TestClient) -> (Int, Int) {
  removed = admin.send(Server.example.remove(everything(admin)))
  (removed.task_ids.size, removed.system_ids.size)
}

fn system_names(someone: TestClient) -> List<Text> {
  contents_for(someone).systems.map(it => Text(it.details.name))
}

test "nobody but an admin removes the example, even if they edit all of its departments" {
  play(() => {
    (ada, (rae, rae_id), (tom, _)) = (with_example(), invited("rae"), invited("tom", :technician))
    for it in contents_for(ada).departments { add_editor(it.name, rae_id) }
    removing = Server.example.remove(everything(ada))
    for outsider in [rae, tom] {
      expect outsider.send(removing) fails e and e.kind is :forbidden
    }

    expect anonymous().send(removing) fails e and e.kind is :signed_out
    expect sizes(ada) == (10, 20)

    _ = ada.send(removing)
    expect sizes(ada) == (0, 0)
    expect ada.send(removing) fails e and e.message.starts_with("Nothing is labeled Example")
  })
}

test "what's ours stays as it was, and so do the example systems that it needs" {
  play(() => {
    (ada, (tom, _)) = (with_example(), invited("tom", :technician))
    still_correct(ada, "Request an urgent X-ray")
    save_system(tom, "Image archive", _ => {})
    before = contents_for(ada)
    expect remove_example(ada) == (9, 13)

    kept: List<Text> = [
      "Desk phones", "Essential power", "Hospital network", "Image archive", "Pagers",
      "Red emergency phones", "Staff sign-in",
    ]

    expect contents_for(ada) == Binder {
      systems: before.systems.filter(it => kept.has(it.details.name)),
      departments: before.departments,
      tasks: before.tasks.filter(it => it.details.title == "Request an urgent X-ray"),
    }

    expect remove_example(ada) == (0, 0)
    ada.send(Server.routine_tasks.remove(as_seen(task_named(ada, "Request an urgent X-ray"))))
    expect remove_example(ada) == (0, 3)
  })
}

test "an admin only removes the tasks of departments that they edit" {
  play(() => {
    (ada, (bea, bea_id)) = (with_example(), invited("bea", :admin))
    before = contents_for(ada)
    expect remove_example(bea) == (0, 0) and contents_for(ada) == before

    add_editor("Imaging", bea_id)
    expect remove_example(bea) == (2, 1)
    expect sizes(ada) == (8, 19) and not system_names(ada).has("Image archive")
    expect remove_example(ada) == (8, 19)
  })
}

test "what has become ours or needed since the question stays, and the rest goes" {
  play(() => {
    (ada, (tom, _)) = (with_example(), invited("tom", :technician))
    removing = Server.example.remove(everything(ada))
    save_system(tom, "Elevators", _ => {})
    _ = add_system(tom, "Nurse call", ["radios"])
    expect ada.send(removing).system_ids.size == 17
    expect system_names(ada) == ["Elevators", "Essential power", "Nurse call", "Two-way radios"]
  })
}

test "an old question doesn't remove an example that has been loaded since" {
  play(() => {
    ada = with_example()
    removing = Server.example.remove(everything(ada))
    _ = ada.send(removing)
    remove_departments(ada)
    _ = with_example()
    expect ada.send(removing) fails e and e.message.starts_with("More would go now")
    expect sizes(ada) == (10, 20)
  })
}

test "two removals, a reader and an editor at once each find the example whole or gone" {
  play(() => {
    (ada, other_browser, (eve, eve_id)) = (with_example(), signed_in("admin"), invited("eve"))
    add_editor("Portering", eve_id)
    removing = Server.example.remove(everything(ada))
    written = as_written("Call for help", ["radios"])
    adding = Server.routine_tasks.add(department_named("Portering").id, written)
    simulate(only: [], () => {
      worked = tasks.map_index(4, i => match i {
        0 => ada.post_call(removing).status() == 200
        1 => other_browser.post_call(removing).status() == 200
        2 => eve.post_call(adding).status() == 200
        else => sizes(eve) is (10, 20) | (11, 20) | (1, 1) | (0, 0)
      })

      expect worked[3]
      if worked[2] {
        expect sizes(eve) == (1, 1) and worked[0] and worked[1]
      } else {
        expect sizes(eve) == (0, 0) and worked[0] != worked[1]
      }
    })
  })
}

test "a crash leaves all of the example or none, and a call that's sent again says what went" {
  set_time_limit(2m)
  play(() => {
    ada = with_example()
    same_call = ada.with_header("idempotency-key", "k1")
    removing = Server.example.remove(everything(ada))
    _ = simulate(() => same_call.post_call(removing))
    expect sizes(ada) is (10, 20) | (0, 0)
    removed = same_call.send(removing)
    expect (removed.task_ids.size, removed.system_ids.size) == (10, 20)
    kill()
    start([])
    expect sizes(ada) == (0, 0) and contents_for(ada).departments.size == 5
  })
}
