// The page. Each screen is a view with an address, in one of the files that's imported here.
import calls { CallError }
import site
import ./layout { Layout, Refused }
import ./account_screen
import ./binder_screen
import ./departments_screen
import ./paper_screen
import ./people_screen
import ./reset_screens
import ./review_screen
import ./system_screen
import ./systems_screen
import ./task_form_screens
import ./task_screen
import ./tasks_screen

// The server doesn't know a reader's ticks, so it mustn't draw a screen for them. The code comes in
// one piece, since the network may have failed by the time that another is needed. Leave
// `erase_unsent_at_sign_out` off, since it also erases the ticks when a session just ends.
// `offline` has a service worker store the page itself, which holds nothing of the binder.
const config = site.Config { render: :in_browser, split_by_screen: false, offline: site.Offline {} }

// This takes a screen's place if there's no such address.
view ErrorPage(error: CallError) at else in Layout { <Refused error={error}/> }
