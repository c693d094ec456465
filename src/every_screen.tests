// No claim can say what a view draws. So this saves a generated hospital, and compares each screen
// that gives an answer with a plain model, which shares no code with share/.
import calls { Edit }
import random
import test_tabs { BrowserTab, css }
import server/scenarios { TestClient }
import ../share/model { TaskDetails, Workaround, WorkaroundId, Workarounds }
import ../share/wording { Name, Steps, Title }
import ../share/written_task { WrittenTask }
import ./main { play }
import ./routine_tasks
import ./systems
import ./helpers/accounts { signed_in }
import ./helpers/contents { add_system, editor_of, system_details }

with scenarios, test_tabs

const system_names: List<Name> = ["S0", "S1", "S2", "S3", "S4", "S5"]
const task_titles: List<Title> = ["T0", "T1", "T2"]

// Systems go by number. A task has a list of needs for each of its workarounds.
data Hospital { relies_on: List<List<Int>>, tasks: List<List<List<Int>>>, ticked: List<Int> }

// Generated lists are mostly empty or crowded, and then every task has the same answer.
fn hospital_from(seed: u32) -> Hospital {
  var rng = random.new(seed)
  Hospital {
    relies_on: List.filled_by(6, n => some_systems(edit rng, 0).filter(other => other != n)),
    tasks: List.filled_by(3, _ => List.filled_by(1 + rng.below(3), _ => some_systems(edit rng, 0))),
    ticked: some_systems(edit rng, 1),
  }
}

fn some_systems(edit rng: random.Rng, at_least: Int) -> List<Int> {
  var all: List<Int> = [0, 1, 2, 3, 4, 5]
  rng.shuffle(edit all)
  all[..at_least + rng.below(3)].sorted()
}

// Follows the links down from a workaround's needs, whereas the real code spreads a failure up.
fn Hospital.works(self, needs: [Int], down: [Int]) -> Bool {
  var reached = List<Int>(), to_visit: List<Int> = copy needs
  while to_visit.pop() is some(system) {
    if down.has(system) { return false }
    if reached.has(system) { continue }
    reached.push(system)
    to_visit.extend(@relies_on[system])
  }

  true
}

// The names of the systems that would each defeat all of these workarounds.
fn Hospital.fatal_to(self, workarounds: [List<Int>]) -> List<Text> {
  fatal = [0, 1, 2, 3, 4, 5].filter(n => workarounds.all(needs => not @works(needs, [n])))
  fatal.map(n => "S{n}")
}

// Returns the editor, and the tasks' ids.
fn save(hospital: Hospital) -> (TestClient, List<Text>) {
  ((eve, wards), admin) = (editor_of("Wards", "eve"), signed_in("admin"))
  ids = system_names.map(name => add_system(admin, name))
  for n, name in system_names {
    linked = system_details(name, hospital.relies_on[n].map(other => ids[other]))
    _ = admin.send(Server.systems.update(ids[n], Edit.of(system_details(name), linked)))
  }

  task_ids = List.filled_by(hospital.tasks.size, t => {
    listed = List.filled_by(hospital.tasks[t].size, at => Workaround {
      id: WorkaroundId.of("{9 - at}") else never,
      title: Title.of("Way {at}") else never,
      steps: Steps.of("Steps {at}") else never,
      needs: hospital.tasks[t][at].map(n => ids[n]),
    })

    details = TaskDetails { title: task_titles[t], workarounds: Workarounds.of(listed) else never }
    eve.send(Server.routine_tasks.add(wards, WrittenTask(details)))
  })

  (eve, task_ids)
}

fn shown_for(tab: BrowserTab, task: Int, part: Str) -> List<Text> {
  tab.texts(css("article[aria-label='T{task}'] {part}"))
}

fn check_screens(hospital: Hospital) {
  (eve, task_ids) = save(hospital)
  (binder, review, paper) = (eve.open_tab("/"), eve.open_tab("/review"), eve.open_tab("/paper"))
  for n in hospital.ticked { binder.click("S{n}") }
  for t, workarounds in hospital.tasks {
    numbers = List.filled_by(workarounds.size, at => at)
    possible = numbers.filter(at => hospital.works(workarounds[at], hospital.ticked))
    offered = possible.first().map(at => "Way {at}") else "Tell the person in charge of your area"
    expect shown_for(binder, t, "h4") == [offered]
    expect shown_for(binder, t, ".steps")
      == possible[..min(1, possible.size)].map(at => "Steps {at}")
    expect shown_for(review, t, "summary") == hospital.fatal_to(workarounds)

    expect shown_for(paper, t, "h4") == numbers.map(at => "Choice {at + 1}: Way {at}")
    lists = shown_for(paper, t, ".unless").map(line => system_names.filter(it => line.contains(it)))
    expect lists.map(names => names.map(it => Text(it)))
      == workarounds.map(needs => hospital.fatal_to([needs]))

    binder.visit("/tasks/{task_ids[t]}")
    expect binder.texts(css(".steps")) == possible.map(at => "Steps {at}")
    expect binder.screen().contains("person in charge") == possible.is_empty()
    expect binder.texts(css("summary")) == hospital.fatal_to(workarounds)
    binder.click("Edit")
    expect binder.texts(css("summary")) == hospital.fatal_to(workarounds)
    binder.visit("/")
  }
}

// A hospital takes seconds, so this has its own seeds, in place of a parameter's 200.
test "every screen agrees with a plain model" {
  set_time_limit(3m)
  seed = each(0..16)
  play(() => check_screens(hospital_from(u32(seed))))
}

test "every screen follows the longest chain, a circle, and a second link or need" {
  set_time_limit(3m)
  hospital = each(
    Hospital {
      relies_on: [[1], [2], [3], [4], [5], []],
      tasks: [[[0], [5]], [[0], []], [[3]]],
      ticked: [5],
    },
    Hospital {
      relies_on: [[1], [2], [0, 3], [], [], []],
      tasks: [[[0], [4, 1], [4]], [[4], [1], [5]], [[4, 5], [2]]],
      ticked: [3, 5],
    },
  )

  play(() => check_screens(hospital))
}
