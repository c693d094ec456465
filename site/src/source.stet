// Where the screens get the binder from, which is the server or else this browser's copy. None of
// them awaits a query, since a server that never answered would then leave the page blank.
import ../../share/model { Binder }
import ../../src/account { Me }
import ../../src/binder
import ./offline_copy { OfflineCopy }

// The server had `contents` at `as_of` or later.
pub data Answer { contents: Binder, me: Me, as_of: Moment }

// `cut_off` is for a page that has lost its server, and `offline` for one that has never had it.
pub type Source =
  | server(Answer)
  | cut_off(Answer)
  | offline(OfflineCopy)
  | signed_out
  | waiting
  | nothing

// How long the page has gone without an answer since it opened.
type Delay = brief | long | too_long

fn choose(
  answer: Answer?,
  is_cut_off: Bool,
  stored: OfflineCopy?,
  is_signed_out: Bool,
  delay: Delay,
) -> Source {
  claim (result is :server(_) | :cut_off(_)) == (answer is not none)
  claim (result is :server(_)) == (answer is not none and not is_cut_off)
  claim if result is :server(it) { answer == it }

  // With no server, neither binder on the device is newer than the one shown, which has its own
  // time.
  claim if result is :cut_off(shown) and answer is some(own) {
    shown.me == own.me
      and shown.as_of >= own.as_of
      and (is_signed_out or stored is not some(it) or shown.as_of >= it.as_of)
      and (shown == own
        or (stored?.contents == shown.contents
          and stored?.as_of == shown.as_of
          and not is_signed_out))
  }

  claim if result is :offline(it) { stored == it and not is_signed_out }

  // Nobody is left waiting, or sent to the paper copy, while there's a copy that they may see.
  claim if answer is none and stored is not none and not is_signed_out and delay is not :brief {
    result is :offline(_)
  }

  if answer is some(own) {
    if not is_cut_off { return :server(own) }

    // Another tab may have stored a newer binder while this one slept.
    if stored is some(it) and it.as_of > own.as_of and not is_signed_out {
      return :cut_off(Answer { ..own, contents: it.contents, as_of: it.as_of })
    }

    return :cut_off(own)
  }

  if is_signed_out { return :signed_out }
  if stored is some(it) and delay is not :brief { return :offline(it) }
  if delay is :too_long { :nothing } else { :waiting }
}

// `Shell` draws no screen unless there's a binder, so the blank one is never seen.
fn contents_of(shown: Source) -> Binder {
  claim if shown is :server(it) { result == it.contents }
  claim if shown is :cut_off(it) { result == it.contents }
  claim if shown is :offline(it) { result == it.contents }

  match shown {
    :server(it) | :cut_off(it) => it.contents
    :offline(it) => it.contents
    else => Binder { systems: [], departments: [], tasks: [] }
  }
}

// When those contents were last known to be current.
fn time_of(shown: Source) -> Moment? {
  claim if shown is :server(it) { result == it.as_of }
  claim if shown is :cut_off(it) { result == it.as_of }
  claim if shown is :offline(it) { result == it.as_of }

  match shown {
    :server(it) | :cut_off(it) => it.as_of
    :offline(it) => it.as_of
    else => none
  }
}

// The screens only offer the changes that this allows. Losing the server takes none away, since
// that would close the forms that are open.
fn me_of(shown: Source) -> Me {
  claim shown is :server(_) | :cut_off(_)
    or (result.edits.is_empty() and not result.may_record_systems and not result.is_admin)

  if shown is :server(it) | :cut_off(it) { return it.me }
  name = if shown is :offline(it) { copy it.reader_name } else { "" }
  Me { name, edits: [], may_record_systems: false, is_admin: false }
}

// The server's last answer. It outlasts the server and the session, so an open screen stays put.
pub var answer: Answer? = none
var is_cut_off = false
var was_refused = false
var delay = Delay.brief

pub live current =
  choose(@answer, @is_cut_off, offline_copy.stored, @was_refused or Server.session_ended, @delay)

pub live contents = contents_of(@current)
pub live me = me_of(@current)
pub live as_of = time_of(@current)
pub live has_answer = @answer is not none
pub live is_connected = @current is :server(_)
pub live offline: OfflineCopy? = if @current is :offline(it) { it } else { none }

// This lasts until `confirm` works, so that a page which is behind keeps its notice.
pub fn note_no_answer() { @is_cut_off = true }

// Takes what the server said when it was asked at `asked_at`. Returns false if the page has
// something else, and so isn't known to be current.
pub fn confirm(contents: Binder, me: Me, asked_at: Moment) -> Bool {
  if @answer?.contents != contents or @answer?.me != me { return false }
  (@answer, @is_cut_off) = (Answer { contents, me, as_of: asked_at }, false)
  true
}

// When this tab or another last found the server to have the binder that's in `answer`.
fn last_confirmed() -> Moment? {
  own = try @answer
  if offline_copy.stored is some(it) and it.contents == own.contents {
    return max(own.as_of, it.as_of)
  }

  own.as_of
}

// Keeps all of that up to date for as long as it's drawn. Stet goes on trying a query that fails.
pub view Follow() {
  live asked_contents = Server.binder.contents()
  live asked_me = Server.account.me()
  var first_asked = Clock.now()

  task live { await Server.follow_changes() }

  // An answer may have waited for days in a sleeping tab, so its coming doesn't move the time on.
  task take_answer {
    restart on @asked_contents, @asked_me

    if @asked_contents is some(contents) and @asked_me is some(me) {
      @answer = Answer { contents, me, as_of: last_confirmed() else @first_asked }
    }
  }

  task take_refusal {
    run while @asked_me.failure?.kind == :signed_out

    @was_refused = true
  }

  // These come out of ten seconds, of which a silent server has had three before the page loads.
  task time_the_server {
    _ = await all(() => await offline_copy.load(), () => await sleep(2s))
    @delay = :long
    await sleep(2s)
    @delay = :too_long
  }
}
