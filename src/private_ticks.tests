// One reader's ticks never affect what anyone else sees.
import test_tabs { BrowserTab, css, open_tab }
import server/scenarios { becomes_true, move_clock, stored_rows, wait }
import ./main { play }
import ./people
import ./helpers/accounts { invited, signed_in }
import ./helpers/contents { add_system, with_example }
import ./helpers/tabs { sign_in_by_form }

with scenarios, test_tabs

fn ticked(tab: BrowserTab) -> List<Text> { tab.texts(css(".ticked span")) }

test "ticking and clearing get no reply from the server, save nothing, and leave the address" {
  play(() => {
    tab = with_example().open_tab("/")
    wait(1s)
    before = (tab.received_text(), stored_rows(), tab.address())
    for button in ["Pagers", "Wi-Fi", "Pagers", "Clear ticks", "Essential power"] {
      tab.click(button)
      wait(2s)
      expect (tab.received_text(), stored_rows(), tab.address()) == before
    }

    expect ticked(tab) == ["Essential power"]
  })
}

// A scene can't list a tab's requests. So this sets a trap, which loses the first few that have the
// system's id. One that's meant to have it is then held up, so no other has sprung the trap.
test "no request names a ticked system, whichever screens the reader goes on to" {
  set_time_limit(2m)
  play(() => {
    tab = with_example().open_tab("/")
    tab.set_network(:lost_request(5), only: "pagers")
    tab.click("Pagers")
    for link in ["Reach a porter", "Binder", "View a scan", "Still correct", "Tasks", "Review"] {
      tab.click(link)
      wait(1m)
    }

    tab.click("Binder")
    tab.reload()
    tab.click("Paper copy")
    wait(1m)

    tab.visit("/systems?show=list")
    tab.click("Pagers")
    for button in ["Remove", "Remove system"] { tab.click(button) }
    expect not becomes_true(2s, () => tab.screen().contains("can't be removed"))
    expect becomes_true(30s, () => tab.screen().contains("can't be removed"))
  })
}

type Ending = expired | disabled
type Arrival = in_the_open_tab | after_a_reload | in_a_new_tab

test "the next person at a computer gets no ticks from a session that ended without a sign-out" {
  set_time_limit(2m)
  (ending, arrival) = (each(Ending.all), each(Arrival.all))
  play(() => {
    (_, (_, rae_id), _) = (with_example(), invited("rae"), invited("sam"))
    left_open = open_tab("/")
    sign_in_by_form(left_open, "rae", "a-password")
    left_open.click("Essential power")
    expect ticked(left_open) == ["Essential power"]
    match ending {
      :disabled => signed_in("admin").send(Server.people.set_disabled(rae_id, true))
      :expired => move_clock(24h * 31)
    }

    expect becomes_true(5m, () => left_open.is_visible("Your session has ended."))
    expect ticked(left_open).is_empty()

    if arrival is :after_a_reload { left_open.reload() }
    tab = if arrival is :in_a_new_tab { open_tab("/") } else { left_open }
    sign_in_by_form(tab, "sam", "a-password")
    wait(2s)
    for it in [tab, left_open] {
      expect it.is_visible("Nothing is ticked.") and ticked(it).is_empty()
    }

    tab.click("Pagers")
    expect ticked(tab) == ["Pagers"]
  })
}

test "readers who tick at the same time each see only their own, as the binder changes" {
  play(() => {
    admin = with_example()
    systems: List<Text> = ["Pagers", "Wi-Fi", "Elevators"]
    tabs = ["rae", "sam", "tia"].map(name => invited(name).0.open_tab("/"))
    for at, tab in tabs { tab.click(systems[at]) }
    _ = add_system(admin, "Fax")
    wait(2s)
    tabs[0].click("Clear ticks")
    wait(2s)
    expect tabs.all(tab => tab.is_visible("Fax"))
    expect tabs.map(ticked) == [[], ["Wi-Fi"], ["Elevators"]]
  })
}
