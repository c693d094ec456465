// Where the screens get the binder from, which is the server or else this browser's copy. None of
// them awaits a query, since a server that never answered would then leave the page blank.
import notices
import ../../share/model { Binder }
import ../../src/account { Me }
import ../../src/binder
import ./offline_copy { Snapshot }

// What the server last said. Only this gives any right, since a copy doesn't store `me`.
pub data Answer { snapshot: Snapshot, me: Me }

pub fn Answer.new(contents: Binder, me: Me, as_of: Moment) -> Answer {
  Answer { snapshot: Snapshot { contents, as_of, reader_name: me.name, is_admin: me.is_admin }, me }
}

// Whether the server is there, as far as this page has noticed. Go by the column that you need:
// - `has_answered`: there's more than the copy to go on, so a form may open, or stay open.
// - `is_offline`: the binder has to be shown with its time.
// - `is_hearing`: changes are coming in, so the binder can be called current.
//
// Noticing takes up to a minute. If that's too late, ask `server_check.answers_promptly`.
pub table Contact | has_answered: Bool | is_offline: Bool | is_hearing: Bool {
  not_yet         | false              | true             | false
  lost            | true               | true             | false
  in_doubt        | true               | false            | false
  good            | true               | false            | true
}

// `is_cut_off` is what server_check.stet has found. `is_out_of_date` is Stet's own warning, which
// may come sooner.
fn contact_of(has_answer: Bool, is_cut_off: Bool, is_out_of_date: Bool) -> Contact {
  claim result.has_answered == has_answer
  claim result.is_offline == (not has_answer or is_cut_off)
  claim result.is_hearing == (not result.is_offline and not is_out_of_date)

  if not has_answer { return :not_yet }
  if is_cut_off { return :lost }
  if is_out_of_date { :in_doubt } else { :good }
}

pub type Source = binder(Snapshot) | signed_out | waiting | nothing

// How long the page has gone without an answer since it opened.
type Delay = brief | long | too_long

fn choose(
  answer: Answer?,
  is_cut_off: Bool,
  stored: Snapshot?,
  is_signed_out: Bool,
  delay: Delay,
) -> Source {
  claim if answer is some(own) and not is_cut_off { result == :binder(own.snapshot) }

  // With no server, neither binder on the device is newer than the one shown, which has its own
  // time.
  claim if answer is some(own) and is_cut_off {
    result is :binder(it)
      and it.as_of >= own.snapshot.as_of
      and (is_signed_out or stored is not some(other) or it.as_of >= other.as_of)
      and (it == own.snapshot or (stored == it and not is_signed_out))
  }

  claim if answer is none and result is :binder(it) { stored == it and not is_signed_out }

  // Nobody is left waiting, or sent to the paper copy, while there's a copy that they may see.
  claim if stored is not none and not is_signed_out and delay is not :brief { result is :binder(_) }

  if answer is some(own) {
    // Another tab may have stored a newer binder while this one slept.
    if is_cut_off and not is_signed_out and stored is some(it) and it.as_of > own.snapshot.as_of {
      return :binder(it)
    }

    return :binder(own.snapshot)
  }

  if is_signed_out { return :signed_out }
  if stored is some(it) and delay is not :brief { return :binder(it) }
  if delay is :too_long { :nothing } else { :waiting }
}

// `Shell` draws no screen unless there's a binder, so the blank one is never seen.
fn contents_of(shown: Source) -> Binder {
  claim if shown is :binder(it) { result == it.contents }

  if shown is :binder(it) { return it.contents }
  Binder { systems: [], departments: [], tasks: [] }
}

// When those contents were last known to be current.
fn time_of(shown: Source) -> Moment? {
  claim if shown is :binder(it) { result == it.as_of }

  if shown is :binder(it) { it.as_of } else { none }
}

// The screens only offer the changes that this allows. Losing the server takes none away, since
// that would close the forms that are open.
fn me_of(answer: Answer?, shown: Source) -> Me {
  claim if answer is some(own) { result == own.me }
  claim if answer is none {
    result.edits.is_empty() and not result.may_record_systems and not result.is_admin
  }

  if answer is some(own) { return own.me }
  name = if shown is :binder(it) { copy it.reader_name } else { "" }
  Me { name, edits: [], may_record_systems: false, is_admin: false }
}

// The server's last answer. It outlasts the server and the session, so an open screen stays put.
pub var answer: Answer? = none
var is_cut_off = false
var is_signed_out = false
var delay = Delay.brief

pub live current =
  choose(@answer, @is_cut_off, offline_copy.stored, @is_signed_out or Server.session_ended, @delay)

pub live contents = contents_of(@current)
pub live me = me_of(@answer, @current)
pub live as_of = time_of(@current)

pub live contact =
  contact_of(@answer is not none, @is_cut_off, notices.all.any(it => it.kind is :out_of_date))

// An admin's bar keeps its links in a copy, though their screens need the server.
pub live has_admin_links = @answer?.me.is_admin else (@current is :binder(it) and it.is_admin)

// This lasts until `confirm` works, so that a page which is behind keeps its notice.
pub fn note_no_answer() { @is_cut_off = true }

// Takes what the server has just said. Returns false if the page has something else, and so isn't
// known to be current.
pub fn confirm(fresh: Answer) -> Bool {
  if @answer?.snapshot.contents != fresh.snapshot.contents or @answer?.me != fresh.me {
    return false
  }

  (@answer, @is_cut_off) = (fresh, false)
  true
}

// When this tab or another last found the server to have the binder that's in `answer`.
fn last_confirmed() -> Moment? {
  own = try @answer?.snapshot
  if offline_copy.stored is some(it) and it.contents == own.contents {
    return max(own.as_of, it.as_of)
  }

  own.as_of
}

// Keeps all of that up to date for as long as it's drawn. Stet goes on trying a query that fails.
pub view Follow() {
  live asked_contents = Server.binder.contents()
  live asked_me = Server.account.me()
  var first_asked = Clock.now()

  task live { await Server.follow_changes() }

  // An answer may have waited for days in a sleeping tab, so its coming doesn't move the time on.
  task take_answer {
    restart on @asked_contents, @asked_me

    if @asked_contents is some(contents) and @asked_me is some(me) {
      @answer = Answer(contents, me, last_confirmed() else @first_asked)
    }
  }

  task note_signed_out {
    run while @asked_me.failure?.kind == :signed_out

    @is_signed_out = true
  }

  // These come out of ten seconds, of which a silent server has had three before the page loads.
  task time_the_server {
    _ = await all(() => await offline_copy.load(), () => await sleep(2s))
    @delay = :long
    await sleep(2s)
    @delay = :too_long
  }
}
