// A workaround only needs no system if its editor says so.
import calls { Edit }
import random
import test_tabs { BrowserTab, css }
import server/scenarios { TestClient, wait }
import ./main { play }
import ./routine_tasks
import ./helpers/accounts { invited, signed_in }
import ./helpers/contents { add_system, all_tasks, as_written, editor_of, with_example }
import ./helpers/tabs { pick }

with scenarios, test_tabs

const neither = "Pick the systems that it needs, or tick “Needs no system”."
const both = "Take its systems off, or untick “Needs no system”."

// Returns the editor of a binder that has two unlinked systems.
fn set_up() -> TestClient {
  admin = signed_in("admin")
  _ = (add_system(admin, "Telephones"), add_system(admin, "Pagers"))
  editor_of("Portering", "eve").0
}

fn begin_task(editor: TestClient, title: Str, first_choice: Str) -> BrowserTab {
  tab = editor.open_tab("/tasks/new")
  tab.type("Task", title)
  tab.type("What to do for choice 1", first_choice)
  tab
}

fn problems_at(tab: BrowserTab, choice: Int) -> List<Text> {
  tab.texts(css(".workaround-cards > li:nth-child({choice}) .field-error"))
}

fn verdict(tab: BrowserTab) -> List<Text> { tab.texts(css("aside .status")) }

test "a workaround whose systems were forgotten isn't saved until they're picked" {
  play(() => {
    eve = set_up()
    tab = begin_task(eve, "Reach a porter", "Ring the porters' lodge")
    tab.click("Add task")
    expect all_tasks(eve).is_empty() and problems_at(tab, 1) == [neither]
    expect verdict(tab) == ["Not known until you say what's needed for choice 1."]
    expect tab.is_focused(box(1))
    expect tab.value("Task") == "Reach a porter"
    expect tab.value("What to do for choice 1") == "Ring the porters' lodge"

    pick(tab, "Systems it needs for choice 1", "Telephones")
    expect problems_at(tab, 1).is_empty()
    tab.click("Add task")
    tab.click("Review")
    expect tab.texts(css("article[aria-label='Reach a porter'] summary")) == ["Telephones"]
    tab.click("Binder")
    tab.click("Telephones")
    expect tab.texts(css("article h4")) == ["Tell the person in charge of your area"]
  })
}

test "a draft whose system was only half typed isn't saved after a reload" {
  play(() => {
    eve = set_up()
    tab = begin_task(eve, "Reach security", "Bleep them")
    tab.type("Systems it needs for choice 1", "Pag")
    wait(2s)
    tab.reload()
    tab.click("Add task")
    expect all_tasks(eve).is_empty() and problems_at(tab, 1) == [neither]
    pick(tab, "Systems it needs for choice 1", "Pagers")
    tab.click("Add task")
    expect tab.texts(css("h3")) == ["Bleep them"] and tab.texts(css(".needs")) == ["Needs Pagers"]
  })
}

fn box(choice: Int) -> Text { "Needs no system for choice {choice}" }

fn ticked_boxes(tab: BrowserTab) -> List<Bool> {
  List.filled_by(tab.count(css(".workaround-fields")), at => tab.is_checked(box(at + 1)))
}

fn move_up(tab: BrowserTab, choice: Int) {
  tab.press_in(css("li:nth-child({choice}) .sortable-handle"), "space")
  for key in ["up", "space"] { tab.press(key) }
}

test "the tick stays with its workaround, and taking the last system away doesn't tick the box" {
  set_time_limit(2m)
  play(() => {
    eve = set_up()
    tab = begin_task(eve, "Reach a porter", "Ring the porters' lodge")
    pick(tab, "Systems it needs for choice 1", "Telephones")
    tab.click("Add task")
    reader = invited("rae").0.open_tab("/")
    reader.click("Telephones")

    tab.click("Edit")
    tab.click("Add a workaround")
    tab.type("What to do for choice 2", "Walk to the lodge")
    tab.click(box(2))
    move_up(tab, 2)
    expect ticked_boxes(tab) == [true, false]
    move_up(tab, 2)
    tab.click("Save")
    wait(2s)
    expect reader.texts(css("article h4")) == ["Walk to the lodge"]
    reader.click("Review")
    expect reader.is_visible("Each of these tasks survives any single failure.")

    tab.click("Edit")
    expect tab.value("What to do for choice 2") == "Walk to the lodge"
    expect ticked_boxes(tab) == [false, true]
    before = all_tasks(eve)
    tab.click("Remove: Telephones")
    tab.click("Save")
    expect (problems_at(tab, 1), problems_at(tab, 2)) == ([neither], [])
    expect ticked_boxes(tab) == [false, true] and all_tasks(eve) == before
  })
}

test "a workaround that's already saved with no systems counts as ticked" {
  play(() => {
    tab = with_example().open_tab("/")
    tab.click("Reach a porter")
    tab.click("Edit")
    expect ticked_boxes(tab) == [false, false, false, true]
    tab.click("Save")
    expect tab.texts(css(".needs")).last() == "Needs no system"
  })
}

test "Weak points names every choice that has neither, and a refusal goes once the box is ticked" {
  play(() => {
    tab = begin_task(set_up(), "Reach a porter", "Walk")
    tab.click("Add task")
    tab.click(box(1))
    expect problems_at(tab, 1).is_empty()
    expect verdict(tab) == ["None, if every system that's needed is listed."]
    for _ in 0..2 {
      tab.click("Add a workaround")
      wait(1s)
    }

    expect verdict(tab) == ["Not known until you say what's needed for choice 2 and choice 3."]
  })
}

test "one editor's tick doesn't take away a system that another has just picked" {
  play(() => {
    (eve, wards) = editor_of("Wards", "eve")
    (fax, telex) = (add_system(signed_in("admin"), "Fax"), add_system(signed_in("admin"), "Telex"))
    id = eve.send(Server.routine_tasks.add(wards, as_written("Order", [fax])))
    tab = eve.open_tab("/tasks/{id}/edit")
    tab.click(box(1))
    change = Edit.of(as_written("Order", [fax]), as_written("Order", [telex]))
    _ = eve.send(Server.routine_tasks.update(id, change))
    wait(2s)
    for _ in 0..2 {
      tab.click("Save")
      wait(2s)
    }

    expect problems_at(tab, 1) == [both] and all_tasks(eve)[0].details.systems_needed() == [telex]
  })
}

test "the server refuses a workaround with neither or both, from any caller" {
  play(() => {
    (eve, wards) = editor_of("Wards", "eve")
    fax = add_system(signed_in("admin"), "Fax")
    (needs, tick) = (
      each("", `,"needs":[]`, `,"needs":["FAX"]`),
      each("", `,"needs_no_system":false`, `,"needs_no_system":true`),
    )
    body = `{"department_id":"ID","written":{"title":"Order","workarounds":[{"id":"1","title":"Ring"SAID}]}}`
    sent = body.replace("SAID", "{needs}{tick}").replace("ID", wards).replace("FAX", fax)
    is_clear = needs.contains("FAX") != tick.contains("true")
    expect eve.post("/_calls/routine_tasks/add", sent).status() == if is_clear { 200 } else { 400 }
  })
}

// What an editor has said about one workaround.
data Said { title: Text, system: Text? = none, is_ticked: Bool = false }

fn Said.problems(self) -> List<Text> {
  match (@system, @is_ticked) {
    (none, false) => [neither]
    (some(_), true) => [both]
    else => []
  }
}

type Step = add | remove | move | change_system | change_box | half_type_and_reload

fn take_step(tab: BrowserTab, step: Step, at: Int, title: Text, edit said: List<Said>) {
  picker = "Systems it needs for choice {at + 1}"
  match step {
    :add => {
      said.push(Said { title })
      tab.click("Add a workaround")
      tab.type("What to do for choice {said.size}", title)
    }
    :remove => if said.size > 1 {
      _ = said.remove(at)
      tab.click("Remove choice {at + 1}")
    }
    :move => if at > 0 {
      said.swap(at - 1, at)
      move_up(tab, at + 1)
    }
    :change_system => if said[at].system.take() is some(name) {
      tab.click(css("li:nth-child({at + 1}) [aria-label='Remove: {name}']"))
    } else {
      said[at].system = "Pagers"
      pick(tab, picker, "Pagers")
      tab.press("escape")
    }
    :change_box => {
      said[at].is_ticked = not said[at].is_ticked
      tab.click(box(at + 1))
    }
    :half_type_and_reload => {
      tab.type(picker, "Tel")
      wait(2s)
      tab.reload()
    }
  }

  wait(1s)
}

// The editor tries to save after every step, and goes on editing if that works.
test "however a task is edited, it's saved exactly when each choice has a system or the tick" {
  set_time_limit(3m)
  var rng = random.new(u32(each(0..6)))
  play(() => {
    eve = set_up()
    tab = begin_task(eve, "Reach a porter", "First way")
    var said: List<Said> = [Said { title: "First way" }], saved = List<Said>()
    var steps = Step.all[..] + [:change_system, :change_box] + Step.all
    rng.shuffle(edit steps)
    for n, step in steps {
      // Half of the steps go to a choice that's wrong, or else hardly any save would work.
      wrong = said.find_where(it => not it.problems().is_empty())
      at = if wrong is some(found) and rng.below(2) == 0 { found } else { rng.below(said.size) }
      take_step(tab, step, at, "Way {n}", edit said)
      tab.click(if saved.is_empty() { "Add task" } else { "Save" })
      if said.all(it => it.problems().is_empty()) {
        saved = said
        tab.click("Edit")
      } else {
        for i, it in said { expect problems_at(tab, i + 1) == it.problems() }
      }

      in_binder = all_tasks(eve).flat_map(it => it.details.workarounds)
      expect in_binder.map(it => (Text(it.title), it.needs.is_empty()))
        == saved.map(it => (it.title, it.is_ticked))

      for i, it in said {
        expect tab.is_checked(box(i + 1)) == it.is_ticked
        expect verdict(tab).any(line => line.contains("choice {i + 1}"))
          == (it.problems() == [neither])
      }
    }
  })
}
