// A workaround only needs no system if its editor says so.
import test_tabs { BrowserTab, css }
import server/scenarios { TestClient, wait }
import ./account { signed_in }
import ./departments { editor_of }
import ./main { play }
import ./routine_tasks { all_tasks }
import ./systems { add_system }
import ./task_forms { pick }

with scenarios, test_tabs

const neither = "Pick the systems that it needs, or tick “Needs no system”."

// Returns the editor of a binder that has two unlinked systems.
fn set_up() -> TestClient {
  admin = signed_in("admin")
  _ = (add_system(admin, "Telephones"), add_system(admin, "Pagers"))
  editor_of("Portering", "eve").0
}

fn begin_task(editor: TestClient, title: Str, first_choice: Str) -> BrowserTab {
  tab = editor.open_tab("/tasks/new")
  tab.type("Task", title)
  tab.type("What to do for choice 1", first_choice)
  tab
}

fn problems_at(tab: BrowserTab, choice: Int) -> List<Text> {
  tab.texts(css(".workaround-cards > li:nth-child({choice}) .field-error"))
}

fn verdict(tab: BrowserTab) -> List<Text> { tab.texts(css("aside .status")) }

test "a workaround whose systems were forgotten isn't saved until they're picked" {
  play(() => {
    eve = set_up()
    tab = begin_task(eve, "Reach a porter", "Ring the porters' lodge")
    tab.click("Add task")
    expect all_tasks(eve).is_empty() and problems_at(tab, 1) == [neither]
    expect verdict(tab) == ["Not known until you say what's needed for choice 1."]
    expect tab.is_focused("Systems it needs for choice 1")
    expect tab.value("Task") == "Reach a porter"
    expect tab.value("What to do for choice 1") == "Ring the porters' lodge"

    pick(tab, "Systems it needs for choice 1", "Telephones")
    tab.click("Add task")
    tab.click("Review")
    expect tab.texts(css("article[aria-label='Reach a porter'] summary")) == ["Telephones"]
    tab.click("Binder")
    tab.click("Telephones")
    expect tab.texts(css("article h4")) == ["Tell the person in charge of your area"]
  })
}

test "a draft whose system was only half typed isn't saved after a reload" {
  play(() => {
    eve = set_up()
    tab = begin_task(eve, "Reach security", "Bleep them")
    tab.type("Systems it needs for choice 1", "Pag")
    wait(2s)
    tab.reload()
    tab.click("Add task")
    expect all_tasks(eve).is_empty() and problems_at(tab, 1) == [neither]
    pick(tab, "Systems it needs for choice 1", "Pagers")
    tab.click("Add task")
    expect tab.texts(css("h3")) == ["Bleep them"] and tab.texts(css(".needs")) == ["Needs Pagers"]
  })
}
