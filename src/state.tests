// These tests break each rule in `State.rules` on purpose. The mutations never do, so nothing else
// would notice if a rule were weakened or removed.
import ../share/model { Workaround }
import ../share/wording { Name, Title }
import ./helpers/contents { task_details }
import ./helpers/twins { saved_with_twins }

fn system(name: Name, relies_on: List<Text> = []) -> SavedSystem {
  SavedSystem { details: SystemDetails { name, kind: :infrastructure, relies_on } }
}

fn department(name: Name, editors: List<Text>) -> SavedDepartment {
  SavedDepartment { details: DepartmentDetails { name, editors } }
}

fn checked_by(user_id: Text) -> Checked { Checked { user_id, at: Moment.epoch() } }

fn task(department_id: Text, checked: Checked?, needs: List<Text> = []) -> SavedTask {
  workaround = Workaround { id: "1", title: "Take the lift", needs }
  SavedTask {
    department_id,
    details: TaskDetails { title: "Move a bed", workarounds: [workaround] },
    checked,
  }
}

fn sample_state() -> State {
  var sample = State {}
  sample.systems.insert("power", system("Power"))
  sample.systems.insert("lifts", system("Lifts", ["power"]))
  sample.departments.insert("wards", department("Wards", ["eve", "max"]))
  sample.departments.insert("labs", department("Labs", ["lee", "max"]))
  sample.systems.insert("radio", system("Radio"))
  sample.tasks.insert("bed", task("wards", checked_by("max"), ["radio"]))
  sample
}

// Returns whether the rules let `user_id` make this edit to the sample.
fn is_allowed(user_id: Str, role: Role = :reader, make_edit: fn(edit State)) -> Bool {
  broken_rule(sample_state(), user_id, role, make_edit) is none
}

fn broken_rule(before: State, user_id: Str, role: Role, make_edit: fn(edit State)) -> Text? {
  var after = copy before, tx = saved_state.fake_tx(user_id, Moment.epoch(), role.rank())
  make_edit(edit after)
  saved_state.run_rules(before, after, edit tx)
  tx.broken_rule.map(error => "{error}")
}

test "only an admin can set someone else's name" {
  expect is_allowed("ann", current => current.names.put("ann", "Ann"))
  expect not is_allowed("bo", current => current.names.put("ann", "Ann"))
  expect not is_allowed("bo", :technician, current => current.names.put("ann", "Ann"))
  expect is_allowed("bo", :admin, current => current.names.put("ann", "Ann"))
}

test "only technical staff change systems" {
  role = each(Role.reader, :technician, :admin)
  may = role != :reader
  expect is_allowed("tom", role, current => current.systems.put("fax", system("Fax"))) == may
  expect is_allowed("tom", role, current => current.systems.put("lifts", system("Lifts"))) == may
  expect is_allowed("tom", role, current => current.systems.remove("lifts")) == may
}

test "a system only relies on systems that exist" {
  fax = system("Fax", ["power", "phones"])
  expect not is_allowed("tom", :technician, current => current.systems.put("fax", fax))
  expect not is_allowed("tom", :technician, current => current.systems.remove("power"))
}

test "only an admin changes departments and their editors" {
  role = each(Role.reader, :technician, :admin)
  (may, with_eve) = (role == :admin, department("Labs", ["eve"]))
  expect is_allowed("eve", role, current => current.departments.put("labs", with_eve)) == may
  expect is_allowed("eve", role, current => current.departments.remove("labs")) == may
}

test "no system relies on itself" {
  lifts = system("Lifts", ["power", "lifts"])
  expect not is_allowed("tom", :technician, current => current.systems.put("lifts", lifts))
}

test "only a department's editors change its tasks" {
  (user_id, role) = (each("eve", "lee", "rae", ""), each(Role.reader, :admin))
  (in_wards, in_labs) = (task("wards", checked_by(user_id)), task("labs", checked_by(user_id)))
  expect is_allowed(user_id, role, current => current.tasks.put("bed", in_wards))
    == (user_id == "eve")
  expect is_allowed(user_id, role, current => current.tasks.remove("bed")) == (user_id == "eve")
  expect is_allowed(user_id, role, current => current.tasks.put("new", in_labs))
    == (user_id == "lee")
  expect not is_allowed(user_id, role, current => current.tasks.put("bed", in_labs))
}

test "an admin can't become an editor and add a task in one change" {
  broken = broken_rule(sample_state(), "ada", :admin, current => {
    current.departments.put("labs", department("Labs", ["ada"]))
    current.tasks.put("new", task("labs", checked_by("ada")))
  })

  expect broken == "only a department's editors change its tasks"
}

test "not even someone who edits two departments moves a task between them" {
  (in_wards, in_labs) = (task("wards", checked_by("max")), task("labs", checked_by("max")))
  expect is_allowed("max", current => current.tasks.put("bed", in_wards))
  expect is_allowed("max", current => current.tasks.put("new", in_labs))
  expect broken_rule(sample_state(), "max", :reader, current => current.tasks.put("bed", in_labs))
    == "a task stays in its department"
}

test "nobody's name stays on a task that someone else changes" {
  checked = Checked { user_id: each("eve", "lee"), at: Moment.epoch() + each(0s, 24h) }
  expect is_allowed("eve", current => current.tasks.put("bed", task("wards", checked)))
    == (checked == checked_by("eve"))
}

test "a real task is never left unchecked, which would label it as an example" {
  id = each("bed", "new")
  unchecked = SavedTask { ..task("wards", none), details: task_details("Order linen") }
  expect broken_rule(sample_state(), "eve", :admin, current => current.tasks.put(id, unchecked))
    == "whoever saves a task is its checker, unless it's the example"
}

test "unchecked tasks only go in a binder that had no systems and no departments" {
  (has_system, has_department) = (each(false, true), each(false, true))
  var before = State {}
  if has_system { before.systems.insert("power", system("Power")) }
  if has_department {
    before.departments.insert("wards", department("Wards", ["ada"]))
  }

  broken = broken_rule(before, "ada", :admin, current => {
    current.departments.put("wards", department("Wards", ["ada"]))
    current.tasks.put("bed", task("wards", none))
  })

  expect (broken is none) == (not has_system and not has_department)
}

test "a system is only labeled as an example if it's loaded into an empty binder" {
  id = each("lifts", "fax")
  labeled = SavedSystem { ..system("Fax"), is_example: true }
  expect broken_rule(State {}, "ada", :admin, current => current.systems.put(id, labeled)) is none
  expect broken_rule(sample_state(), "ada", :admin, current => current.systems.put(id, labeled))
    == "a system that someone saves isn't labeled as an example"
}

test "a task's systems and its department exist" {
  needs_fax = task("wards", checked_by("eve"), ["fax"])
  expect broken_rule(sample_state(), "eve", :reader, current => current.tasks.put("bed", needs_fax))
    == "a workaround only needs systems that exist"
  expect not is_allowed("tom", :technician, current => current.systems.remove("radio"))
  expect not is_allowed("ada", :admin, current => current.departments.remove("wards"))
}

fn with_workaround(workaround: Workaround) -> SavedTask {
  first = Workaround { id: "first", title: "Walk" }
  details = TaskDetails { title: "Move a bed", workarounds: [first, workaround] }
  SavedTask { ..task("wards", checked_by("eve")), details }
}

test "no field is given text that looks like a patient's details" {
  way = Workaround { id: "1", title: "Ring" }
  titled = SavedTask { ..with_workaround(way), details: task_details("MRN AB123456") }
  noted = SystemDetails { name: "Fax", kind: :clinical, note: "MRN AB123456" }
  broken = broken_rule(sample_state(), "eve", :admin, current => match each(0..7) {
    0 => current.tasks.put("bed", titled)
    1 => current.tasks.put("bed", with_workaround(Workaround { ..way, id: "MRN AB123456" }))
    2 => current.tasks.put("bed", with_workaround(Workaround { ..way, title: "MRN AB123456" }))
    3 => current.tasks.put("bed", with_workaround(Workaround { ..way, steps: "MRN AB123456" }))
    4 => current.systems.put("fax", system("MRN AB123456"))
    5 => current.systems.put("fax", SavedSystem { details: noted })
    else => current.departments.put("labs", department("MRN AB123456", []))
  })

  expect broken == "new text is screened for patient details"
}

test "a binder that was saved with such text can still be changed, and the text removed" {
  var saved = sample_state()
  saved.tasks.put("bed", with_workaround(Workaround { id: "1", title: "MRN AB123456" }))
  expect broken_rule(saved, "tom", :technician, current => current.systems.remove("lifts")) is none
  expect broken_rule(saved, "eve", :reader, current => current.tasks.remove("bed")) is none
}

test "no system, department or task of a department is given a name that another has" {
  twin = SavedTask { ..task("wards", checked_by("eve")), details: task_details("Move  a bed") }
  broken = broken_rule(sample_state(), "eve", :admin, current => match each(0..5) {
    0 => current.systems.put("new", system("Power"))
    1 => current.systems.put("lifts", system("Po\u{200b}wer"))
    2 => current.departments.put("new", department("WARDS", []))
    3 => current.departments.put("labs", department("Wards\u{a0}", []))
    else => current.tasks.put("new", twin)
  })

  expect broken == "a new name isn't the same as another"
}

test "a twin that's already saved may keep its name, but not respell it" {
  keeps_it = each(true, false)
  title: Title = if keeps_it { "Reach  a porter" } else { "REACH A PORTER" }
  edited = SavedTask { ..task("first", checked_by("ada")), details: task_details(title, ["first"]) }
  broken = broken_rule(saved_with_twins(), "ada", :admin, it => it.tasks.put("second", edited))
  expect if keeps_it { broken is none } else { broken == "a new name isn't the same as another" }
}
