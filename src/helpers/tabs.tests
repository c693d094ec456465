// What a scene does in a browser's tab, and what it reads there.
import test_server
import test_tabs { BrowserTab, css, open_tab }
import server/scenarios { TestClient, kill, wait }
import ./accounts { invited }
import ./contents { task_named }

// ## Opening a tab

pub fn sign_in_by_form(tab: BrowserTab, name: Str, password: Str) {
  tab.type("Email", "{name}@example.com")
  tab.type("Password", password)
  tab.click("Sign in")
}

// Signs in by the form, in a browser that has their name.
pub fn signed_in_tab(name: Str, address: Str = "/") -> BrowserTab {
  tab = open_tab(address, browser: name)
  sign_in_by_form(tab, name, "a-password")
  wait(1s)
  tab
}

// Invites a reader, and signs them in.
pub fn reader_tab(name: Str, address: Str = "/") -> BrowserTab {
  _ = invited(name)
  signed_in_tab(name, address)
}

// Opens another tab in their browser, and waits for as long as a copy takes to show.
pub fn opened(name: Str, address: Str) -> BrowserTab {
  tab = open_tab(address, browser: name)
  wait(5s)
  tab
}

pub fn open_task(someone: TestClient, title: Str) -> BrowserTab {
  someone.open_tab("/tasks/{task_named(someone, title).id}")
}

// ## Using it

// Clicks, and waits for what follows, such as a save.
pub fn press(tab: BrowserTab, button: Str) {
  tab.click(button)
  wait(2s)
}

pub fn pick(tab: BrowserTab, field: Str, option: Str) {
  tab.type(field, option)
  tab.click(css("[role=option]", showing: option))
}

pub fn pick_for(tab: BrowserTab, choice: Int, system: Str) {
  pick(tab, "Systems it needs for choice {choice}", system)
}

pub fn sign_out(tab: BrowserTab) {
  tab.click("Account")
  tab.click("Sign out")
}

// ## Reading it

// First choice, Fallback and No workaround left.
pub fn counts(tab: BrowserTab) -> List<Text> { tab.texts(css(".counts strong")) }

pub fn offered(tab: BrowserTab, task: Str) -> Text {
  tab.texts(css("article[aria-label='{task}'] h4"))[0]
}

pub fn notice(tab: BrowserTab) -> List<Text> { tab.texts(css(".offline-notice strong")) }

pub fn shows_nothing_of_the_binder(tab: BrowserTab) -> Bool {
  screen = tab.screen()
  not ["Hospital network", "Reach a porter", "Offline copy"].any(it => screen.contains(it))
}

pub fn shows_only_the_sign_in(tab: BrowserTab) -> Bool {
  tab.is_visible("Sign in") and shows_nothing_of_the_binder(tab) and counts(tab) == []
}

// ## Losing the server

// A device may know that it's offline, or only that nothing answers.
pub type Cut = offline | dead_server | lost_calls

pub fn cut_off(tab: BrowserTab, cut: Cut) {
  match cut {
    :offline => tab.set_network(:offline)
    :dead_server => kill()
    :lost_calls => tab.set_network(:lost_request(test_server.every_time), only: "/_calls/")
  }
}

pub fn reload_offline(tab: BrowserTab) {
  tab.set_network(:offline)
  tab.reload()
  wait(5s)
}
