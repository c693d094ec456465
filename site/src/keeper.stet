// Keeps this browser's copy of the binder current, and finds out whether the server is there.
import notices
import tab
import ../../share/model { Binder }
import ../../src/account { Me }
import ../../src/binder
import ./offline_copy { Snapshot }
import ./source
import ./stored_page { PageState }

// A change has to reach the copy within ten seconds.
const pause = 4s

// The copy's time may be five minutes early, and a browser may hold up a hidden tab for one.
const renew_after = 2m

// A lost server has to be noticed within a minute, and a query waits half of that for a silent one.
const check_after = 15s

fn copy_of(contents: Binder, me: Me, as_of: Moment) -> Snapshot {
  source.Answer(contents, me, as_of).snapshot
}

// A time in the future means that the clock has been put right since.
fn is_within(age: Duration, then: Moment, now: Moment) -> Bool { then <= now < then + age }

fn is_up_to_date(stored: Snapshot?, contents: Binder, me: Me, now: Moment) -> Bool {
  stored is some(it)
    and it == copy_of(contents, me, it.as_of)
    and is_within(renew_after, it.as_of, now)
}

// Whether the browser refused the copy in the last round.
pub var is_refused = false
pub var page = PageState.on_its_way

pub live is_hearing = source.is_connected and not notices.all.any(it => it.kind is :out_of_date)

// Does its work for as long as it's drawn.
pub view Keeper() {
  task keep {
    run while not Server.session_ended

    loop {
      heard = source.answer?.snapshot.contents
      await update()
      await sleep(1s)
      @page = await stored_page.state()
      await race(
        () => await sleep(pause - 1s),
        () => await until source.answer?.snapshot.contents != heard,
      )
    }
  }
}

// What's on the screen only says when to ask. It's never stored, since it may have fallen behind.
fn update() {
  can_store = await offline_copy.load()
  if not can_store { @is_refused = true }

  // A hidden tab isn't told of changes.
  asked_at = Clock.now()
  is_current = tab.visible
    and @is_hearing
    and source.as_of is some(it)
    and is_within(check_after, it, asked_at)
  if is_current and not can_store { return }
  if is_current and is_up_to_date(offline_copy.stored, source.contents, source.me, asked_at) {
    @is_refused = false
    return
  }

  (contents, me) = await all(
    () => await Server.binder.contents(),
    () => await Server.account.me(),
  ) catch error {
    if error.kind is not :signed_out { source.note_no_answer() }
    return
  }

  if not source.confirm(contents, me, asked_at) { Server.refresh() }
  if not can_store { return }
  is_kept = is_up_to_date(offline_copy.stored, contents, me, asked_at)
    or await offline_copy.replace_with(copy_of(contents, me, asked_at))
  @is_refused = not is_kept
}
