// Where the screens get the binder from. None of them awaits a query, since a server that never
// answered would then leave the page blank.
import calls { CallError }
import ../../share/model { Binder }
import ../../src/account { Me }
import ../../src/binder

data Answer { contents: Binder, me: Me }

// The server's last answer. It outlasts the server and the session, so an open screen stays put.
var answer: Answer? = none

// Why there's no answer, once a call has failed.
pub var failure: CallError? = none

pub live is_server = @answer is not none

// `Shell` draws no screen while these are blank.
pub live contents = @answer?.contents else Binder { systems: [], departments: [], tasks: [] }

pub live me = @answer?.me
  else Me { name: "", edits: [], may_record_systems: false, is_admin: false }

// Keeps all of that up to date for as long as it's drawn.
pub view Follow() {
  live asked_contents = Server.binder.contents()
  live asked_me = Server.account.me()

  task live { await Server.follow_changes() }

  task take_answer {
    restart on @asked_contents, @asked_me

    if @asked_contents is some(contents) and @asked_me is some(me) {
      @answer = Answer { contents, me }
    }
  }

  task take_failure {
    run while (@asked_contents.failure else @asked_me.failure) is some(error)

    @failure = error
  }
}
