// These tests break each rule in `State.rules` on purpose. The mutations never do, so nothing else
// would notice if a rule were weakened or removed.
import ../share/model { Workaround }
import ../share/wording { Name }

fn system(name: Name, relies_on: List<Text> = []) -> SavedSystem {
  SavedSystem { details: SystemDetails { name, kind: :infrastructure, relies_on } }
}

fn department(name: Name, editors: List<Text>) -> SavedDepartment {
  SavedDepartment { details: DepartmentDetails { name, editors } }
}

fn task(department_id: Text, needs: List<Text> = [], checked: Checked? = none) -> SavedTask {
  workaround = Workaround { id: "1", title: "Take the lift", needs }
  SavedTask {
    department_id,
    details: TaskDetails { title: "Move a bed", workarounds: [workaround] },
    checked,
  }
}

fn sample_state() -> State {
  var sample = State {}
  sample.systems.insert("power", system("Power"))
  sample.systems.insert("lifts", system("Lifts", ["power"]))
  sample.departments.insert("wards", department("Wards", ["eve"]))
  sample.departments.insert("labs", department("Labs", ["lee"]))
  sample.systems.insert("radio", system("Radio"))
  sample.tasks.insert("bed", task("wards", ["radio"]))
  sample
}

// Returns whether the rules let `user_id` make this edit to the sample.
fn is_allowed(user_id: Str, role: Role = :reader, make_edit: fn(edit State)) -> Bool {
  before = sample_state()
  var after = copy before, tx = saved_state.fake_tx(user_id, Moment.epoch(), role.rank())
  make_edit(edit after)
  saved_state.run_rules(before, after, edit tx)
  tx.broken_rule is none  // It's an Error, whose text() is the rule's message, or else its name.
}

test "only an admin can set someone else's name" {
  expect is_allowed("ann", current => current.names.put("ann", "Ann"))
  expect not is_allowed("bo", current => current.names.put("ann", "Ann"))
  expect not is_allowed("bo", :technician, current => current.names.put("ann", "Ann"))
  expect is_allowed("bo", :admin, current => current.names.put("ann", "Ann"))
}

test "only technical staff change systems" {
  role = each(Role.reader, :technician, :admin)
  may = role != :reader
  expect is_allowed("tom", role, current => current.systems.put("fax", system("Fax"))) == may
  expect is_allowed("tom", role, current => current.systems.put("lifts", system("Lifts"))) == may
  expect is_allowed("tom", role, current => current.systems.remove("lifts")) == may
}

test "a system only relies on systems that exist" {
  fax = system("Fax", ["power", "phones"])
  expect not is_allowed("tom", :technician, current => current.systems.put("fax", fax))
  expect not is_allowed("tom", :technician, current => current.systems.remove("power"))
}

test "only an admin changes departments and their editors" {
  role = each(Role.reader, :technician, :admin)
  (may, with_eve) = (role == :admin, department("Labs", ["eve"]))
  expect is_allowed("eve", role, current => current.departments.put("labs", with_eve)) == may
  expect is_allowed("eve", role, current => current.departments.remove("labs")) == may
}

test "only a department's editors change its tasks" {
  (user_id, role) = (each("eve", "lee", "rae", ""), each(Role.reader, :admin))
  expect is_allowed(user_id, role, current => current.tasks.put("bed", task("wards")))
    == (user_id == "eve")
  expect is_allowed(user_id, role, current => current.tasks.remove("bed")) == (user_id == "eve")
  expect is_allowed(user_id, role, current => current.tasks.put("new", task("labs")))
    == (user_id == "lee")
  expect not is_allowed(user_id, role, current => current.tasks.put("bed", task("labs")))
}

test "nobody's name stays on a task that someone else changes" {
  checked = Checked { user_id: each("eve", "lee"), at: Moment.epoch() + each(0s, 24h) }
  expect is_allowed("eve", current => current.tasks.put("bed", task("wards", [], checked)))
    == (checked == Checked { user_id: "eve", at: Moment.epoch() })
}

test "a task's systems and its department exist" {
  expect not is_allowed("eve", current => current.tasks.put("bed", task("wards", ["fax"])))
  expect not is_allowed("tom", :technician, current => current.systems.remove("radio"))
  expect not is_allowed("ada", :admin, current => current.departments.remove("wards"))
}
