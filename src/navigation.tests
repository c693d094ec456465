import calls { Seen }
import test_tabs { css, open_tab }
import server/scenarios { becomes_true, wait }
import ./main { play }
import ./people { SeenRole }
import ./helpers/accounts { invited, sign_in_on_20_browsers, signed_in }
import ./helpers/contents { with_example }
import ./helpers/tabs { sign_in_by_form }

with scenarios, test_tabs

test "each link in the bar opens its screen, and is marked as the current one" {
  play(() => {
    tab = with_example().open_tab("/account")
    for name in ["Tasks", "Review", "Systems", "Departments", "People", "Binder"] {
      tab.click(name)
      expect tab.texts(css("nav [aria-current=page]"))[0] == name
      expect tab.texts(css("h1")) == [if name == "Binder" { "What to do now" } else { name }]
    }

    tab.click("Paper copy")
    expect tab.count(css("h3")) == 10
  })
}

test "no screen breaks when someone presses and types at random" {
  set_time_limit(3m)
  play(() => {
    tab = with_example().open_tab(each("/", "/tasks/new", "/systems/network", "/departments"))
    tab.run_random_steps(60)
  })
}

test "a task that has just been added is never said to be missing, even if the binder is slow" {
  play(() => {
    tab = with_example().open_tab("/tasks/new")
    tab.type("Department", "Imaging")
    tab.type("Task", "Order film")
    tab.type("What to do for choice 1", "Walk to the store")
    tab.click("Needs no system for choice 1")
    tab.set_network(:late_reply(1500ms), only: "binder/contents")
    always(
      () => not tab.screen().contains("isn't in the binder"),
      () => {
        tab.click("Add task")
        wait(5s)
      },
    )

    expect tab.texts(css("h1")) == ["Order film"]
  })
}

test "the sign-in form keeps what's typed while its tab is hidden" {
  play(() => {
    tab = open_tab("/review")
    tab.type("Password", "a-password")
    tab.hide()
    wait(1m)
    tab.show()
    wait(1m)
    expect tab.value("Password") == "a-password"
  })
}

test "People keeps an open dialog through an ended session, and closes to someone who is demoted" {
  play(() => {
    (ann, ann_id) = invited("ann", :admin)
    tab = ann.open_tab("/people")
    tab.click("Invite someone")
    tab.type("Their name", "Zed")
    sign_in_on_20_browsers("ann")
    expect becomes_true(1m, () => tab.is_visible("Your session has ended."))
    sign_in_by_form(tab, "ann", "a-password")
    expect tab.value("Their name") == "Zed"

    seen = Seen.of(SeenRole { id: ann_id, role: :admin })
    signed_in("admin").send(Server.people.set_role(seen, :reader))
    expect becomes_true(10s, () => tab.is_visible("Go to the binder"))
    expect not tab.screen().contains("@example.com")
  })
}
