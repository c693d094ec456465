// Where the screens get the binder from, which is the server or else this browser's copy. None of
// them awaits a query, since a server that never answered would then leave the page blank.
import ../../share/model { Binder }
import ../../src/account { Me }
import ../../src/binder
import ./offline_copy { OfflineCopy }

pub data Answer { contents: Binder, me: Me }
pub type Source = server(Answer) | offline(OfflineCopy) | signed_out | waiting | nothing

// How long the page has gone without an answer since it opened.
type Delay = brief | long | too_long

fn choose(answer: Answer?, stored: OfflineCopy?, is_signed_out: Bool, delay: Delay) -> Source {
  claim if answer is some(it) { result == :server(it) } else { result is not :server(_) }
  claim if result is :offline(it) { stored == it and not is_signed_out }

  // Nobody is left waiting, or sent to the paper copy, while there's a copy that they may see.
  claim if answer is none and stored is not none and not is_signed_out and delay is not :brief {
    result is :offline(_)
  }

  if answer is some(it) { return :server(it) }
  if is_signed_out { return :signed_out }
  if stored is some(it) and delay is not :brief { return :offline(it) }
  if delay is :too_long { :nothing } else { :waiting }
}

// `Shell` draws no screen unless there's a binder, so the blank one is never seen.
fn contents_of(shown: Source) -> Binder {
  claim if shown is :server(it) { result == it.contents }
  claim if shown is :offline(it) { result == it.contents }

  match shown {
    :server(it) => it.contents
    :offline(it) => it.contents
    else => Binder { systems: [], departments: [], tasks: [] }
  }
}

// The screens only offer the changes that this allows.
fn me_of(shown: Source) -> Me {
  claim shown is :server(_)
    or (result.edits.is_empty() and not result.may_record_systems and not result.is_admin)

  if shown is :server(it) { return it.me }
  name = if shown is :offline(it) { copy it.reader_name } else { "" }
  Me { name, edits: [], may_record_systems: false, is_admin: false }
}

// The server's last answer. It outlasts the server and the session, so an open screen stays put.
var answer: Answer? = none
var was_refused = false
var delay = Delay.brief

pub live current =
  choose(@answer, offline_copy.stored, @was_refused or Server.session_ended, @delay)

pub live contents = contents_of(@current)
pub live me = me_of(@current)
pub live is_server = @current is :server(_)
pub live offline: OfflineCopy? = if @current is :offline(it) { it } else { none }

// Keeps all of that up to date for as long as it's drawn. Stet goes on trying a query that fails.
pub view Follow() {
  live asked_contents = Server.binder.contents()
  live asked_me = Server.account.me()

  task live { await Server.follow_changes() }

  task take_answer {
    restart on @asked_contents, @asked_me

    if @asked_contents is some(contents) and @asked_me is some(me) {
      @answer = Answer { contents, me }
    }
  }

  task take_refusal {
    run while @asked_me.failure?.kind == :signed_out

    @was_refused = true
  }

  // These come out of ten seconds, of which a silent server has had three before the page loads.
  task time_the_server {
    _ = await all(() => await offline_copy.load(), () => await sleep(2s))
    @delay = :long
    await sleep(2s)
    @delay = :too_long
  }
}
