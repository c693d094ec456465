// Works out what goes when an admin removes the example. The page does so to ask its question, and
// the server again as it makes the change.
import ./model { Binder, System, Task }

pub data Removal { task_ids: List<Text>, system_ids: List<Text> }

pub fn has_example(contents: Binder) -> Bool {
  contents.tasks.any(it => it.is_example()) or contents.systems.any(it => it.is_example)
}

// `edits` has the ids of the admin's departments, since even an admin may only remove their tasks.
pub fn Removal.new(contents: Binder, edits: [Text]) -> Removal {
  task_ids = contents.tasks
    .filter(task => task.is_example() and edits.has(task.department_id))
    .map(task => task.id)
  staying = contents.tasks.filter(task => not task_ids.has(task.id))
  Removal { task_ids, system_ids: unneeded_examples(contents.systems, staying) }
}

// A system that stays keeps those that it relies on, so each round follows one more link.
fn unneeded_examples(systems: [System], tasks: [Task]) -> List<Text> {
  claim every id: Text {
    result.has(id)
      == (is_unused_example(systems, tasks, id) and not is_relied_on(systems, result, id))
  }

  var going = systems
    .filter(system => system.is_example and not tasks.any(it => needs(it, system.id)))
    .map(system => system.id)

  loop {
    invariant every id: Text {
      if going.has(id) {
        is_unused_example(systems, tasks, id)
      } else {
        not is_unused_example(systems, tasks, id) or is_relied_on(systems, going, id)
      }
    }

    staying = systems.filter(system => not going.has(system.id))
    free = going.filter(id => not staying.any(it => it.details.relies_on.has(id)))
    if free.size == going.size { return going }
    going = free
  }
}

fn needs(task: Task, system_id: Str) -> Bool {
  task.details.workarounds.any(it => it.needs.has(system_id))
}

pub fn Removal.is_within(self, other: Removal) -> Bool {
  @task_ids.all(id => other.task_ids.has(id)) and @system_ids.all(id => other.system_ids.has(id))
}

// ## For the proof

spec fn is_unused_example(systems: [System], tasks: [Task], id: Text) -> Bool {
  (any system in systems { system.id == id and system.is_example })
    and every task in tasks { not needs(task, id) }
}

spec fn is_relied_on(systems: [System], going: [Text], id: Text) -> Bool {
  any system in systems {
    not going.has(system.id) and system.details.relies_on.has(id)
  }
}
