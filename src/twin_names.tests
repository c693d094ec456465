// No new name can be mistaken for another by its case, its spaces or what can't be seen.
import calls { Edit }
import server/scenarios
import ../share/model { SystemDetails }
import ../share/wording { Name }
import ./departments { add_department, department_named }
import ./example { with_example }
import ./main { play }
import ./people { invited }
import ./routine_tasks { as_written }
import ./systems { add_system, system_named }

with scenarios

test "a system can't be added or renamed as a second Desk phones" {
  name: Name = each("desk phones", "Desk  phones", "Desk\u{a0}phones", "Desk\u{200b} phones")
  play(() => {
    (_, (tom, _)) = (with_example(), invited("tom", :technician))
    expect add_system(tom, name) fails e and e.message == "There's already a system with that name."
    pagers = system_named(tom, "Pagers")
    change = Edit.of(pagers.details, SystemDetails { ..pagers.details, name })
    expect tom.send(Server.systems.update(pagers.id, change)) fails e and e.field == "name"
    expect add_system(tom, "Deskphones") succeeds
  })
}

test "a stray space makes no second task in a department, and no second department" {
  play(() => {
    admin = with_example()
    (portering, imaging) = (department_named("Portering").id, department_named("Imaging").id)
    expect admin.send(Server.routine_tasks.add(portering, as_written("Reach  a porter"))) fails e
      and e.message == "This department already has a task with that name."
    expect admin.send(Server.routine_tasks.add(imaging, as_written("Reach  a porter"))) succeeds
    _ = add_department("Main theatres")
    expect add_department("Main  theatres") fails e
      and e.message == "There's already a department with that name."
  })
}
