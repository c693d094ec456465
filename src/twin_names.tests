// No new name can be mistaken for another by its case, its spaces or what can't be seen.
import calls { Edit, Seen }
import random
import unicode
import server/saved_state
import server/scenarios { TestClient }
import ../share/model { SystemDetails }
import ../share/wording { Name, Title }
import ./binder
import ./departments { DepartmentDetails }
import ./main { play }
import ./roles { Role }
import ./routine_tasks
import ./state { State }
import ./systems
import ./helpers/accounts { invited }
import ./helpers/contents {
  add_department, add_system, as_written, department_named, save_system, system_details,
  system_named, with_example,
}
import ./helpers/twins { saved_with_twins }

with scenarios

test "a system can't be added or renamed as a second Desk phones" {
  name: Name = each("desk phones", "Desk  phones", "Desk\u{a0}phones", "Desk\u{200b} phones")
  play(() => {
    (_, (tom, _)) = (with_example(), invited("tom", :technician))
    expect add_system(tom, name) fails e and e.message == "There's already a system with that name."
    expect save_system(tom, "Pagers", it => it.name = name) fails e and e.field == "name"
    expect add_system(tom, "Deskphones") succeeds
  })
}

test "a stray space makes no second task in a department, and no second department" {
  play(() => {
    admin = with_example()
    (portering, imaging) = (department_named("Portering").id, department_named("Imaging").id)
    expect admin.send(Server.routine_tasks.add(portering, as_written("Reach  a porter"))) fails e
      and e.message == "This department already has a task with that name."
    expect admin.send(Server.routine_tasks.add(imaging, as_written("Reach  a porter"))) succeeds
    _ = add_department("Main theatres")
    expect add_department("Main  theatres") fails e
      and e.message == "There's already a department with that name."
  })
}

test "a name is only compared with others of its kind, and is free again once it's removed" {
  play(() => {
    admin = with_example()
    expect add_department("Pagers") succeeds
    id = add_system(admin, "Ward fax")
    save_system(admin, "Ward fax", it => it.name = "WARD  FAX")
    expect system_named(admin, "WARD  FAX").id == id
    expect add_system(admin, "ward fax", ["gone"]) fails e
      and e.message == "There's already a system with that name."
    admin.send(Server.systems.remove(Seen.of(system_named(admin, "WARD  FAX"))))
    expect add_system(admin, "ward fax") succeeds
  })
}

const spaces: List<Text> = [" ", "\u{a0}", "\u{202f}", "\u{2007}", "\u{2003}", "\u{3000}", "\t"]
const unseen: List<Text> = ["\u{200b}", "\u{200c}", "\u{200d}", "\u{2060}", "\u{feff}", "\u{ad}"]

fn one_of(choices: [Text], edit rng: random.Rng) -> Text { copy choices[rng.below(choices.size)] }

// Spells a name in another way that a reader would take for the same.
fn disguised(name: Str, edit rng: random.Rng) -> Text {
  var spelled = ""
  for letter in (if rng.below(2) == 0 { unicode.nfd(name) } else { Text(name) }).chars {
    for _ in 0..(if letter == ' ' { 1 + rng.below(3) } else { 1 }) {
      if rng.below(4) == 0 { spelled.add(one_of(unseen, edit rng)) }
      if letter == ' ' {
        spelled.add(one_of(spaces, edit rng))
      } else {
        spelled.push_char(if rng.below(4) == 0 { unicode.upper_char(letter) } else { letter })
      }
    }
  }

  if rng.below(3) == 0 { "\u{200b} {spelled} \u{200b}" } else { spelled }
}

type Named = system | department | task

// Gives the row with this id that name, or adds a row if there's no id.
fn give_name(admin: TestClient, kind: Named, id: Text?, was: Str, name: Str) -> Text {
  match kind {
    :system => {
      known = id else return add_system(admin, Name(name))
      change = Edit.of(system_details(Name(was)), system_details(Name(name)))
      _ = admin.send(Server.systems.update(known, change))
      known
    }
    :department => {
      now = DepartmentDetails { name: Name(name) }
      known = id else return admin.send(Server.departments.add(now))
      change = Edit.of(DepartmentDetails { name: Name(was) }, now)
      _ = admin.send(Server.departments.update(known, change))
      known
    }
    :task => {
      (imaging, now) = (department_named("Imaging").id, as_written(Title(name)))
      known = id else return admin.send(Server.routine_tasks.add(imaging, now))
      _ = admin.send(Server.routine_tasks.update(known, Edit.of(as_written(Title(was)), now)))
      known
    }
  }
}

test "however a name is respelled, only its own row may have it, and any other name is free" {
  set_time_limit(2m)
  kind = each(Named.all)
  var rng = random.new(1)
  play(() => {
    admin = with_example()
    var name = "Café à emporter"
    (own, other) = (give_name(admin, kind, none, "", name), give_name(admin, kind, none, "", "Fax"))
    for _ in 0..40 {
      twin = disguised("Café à emporter", edit rng)
      expect give_name(admin, kind, none, "", twin) fails e and e.message.contains("already")
      expect give_name(admin, kind, other, "Fax", twin) fails e and e.message.contains("already")
      _ = give_name(admin, kind, own, name, twin)
      name = twin
    }

    for unlike in ["Cafe a emporter", "Caféà emporter", "Café-à emporter", "Café à em porter"] {
      expect give_name(admin, kind, none, "", unlike) succeeds
    }
  })
}

// Makes a change to those as an admin would, and fails if the mutation or a rule refuses it.
fn change_twins<E>(change: fn(edit State, edit saved_state.Tx) fails E) fails E {
  var db = saved_with_twins(), tx = saved_state.fake_tx("ada", Moment.epoch(), Role.admin.rank())
  change(edit db, edit tx)
  saved_state.run_rules(saved_with_twins(), db, edit tx)
  expect tx.broken_rule is none
}

test "twins that are already saved are both listed, block nothing, and can be renamed or removed" {
  listed = binder.saved_in(saved_with_twins())
  expect (listed.systems.size, listed.departments.size, listed.tasks.size) == (2, 2, 2)

  twin = listed.systems[each(0, 1)]
  task = as_written(saved_with_twins().tasks.get(twin.id)?.details.title else panic("no task"))
  noted = SystemDetails { ..twin.details, note: "On every desk." }
  expect change_twins((edit db, edit tx) => match each(0..6) {
    0 => _ = systems.add(edit db, edit tx, system_details("Nurse call"))
    1 => _ = systems.update(edit db, edit tx, twin.id, Edit.of(twin.details, noted))
    2 => _ = systems.update(
      edit db,
      edit tx,
      twin.id,
      Edit.of(twin.details, system_details("Ward phones")),
    )
    3 => systems.remove(edit db, edit tx, Seen.of(twin))
    4 => _ = routine_tasks.update(edit db, edit tx, twin.id, Edit.of(task, task))
    else => departments.remove_editor(edit db, "ada")
  }) succeeds

  // Respelling one would make a new name that's the same as the other's.
  respelled = Edit.of(twin.details, system_details("DESK PHONES"))
  expect change_twins((edit db, edit tx) => {
    _ = systems.update(edit db, edit tx, twin.id, respelled)
  }) fails calls.CallError(e) and e.field == "name"
}
