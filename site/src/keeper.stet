// Keeps this browser's copy of the binder current, and has the server checked as it goes.
import ./offline_copy { Snapshot }
import ./server_check
import ./source
import ./stored_page { PageState }

// A change has to reach the copy within ten seconds.
const pause = 4s

// The copy's time may be five minutes early, and a browser may hold up a hidden tab for one.
const renew_after = 2m

// Whether the browser failed to read or write the copy in the last round.
pub var has_storage_failed = false
pub var page = PageState.on_its_way

// Does its work for as long as it's drawn.
pub view Keeper() {
  task keep {
    run while not Server.session_ended

    loop {
      heard = source.answer?.snapshot.contents
      if await offline_copy.load() { await update_copy() } else { await go_without_copy() }
      await sleep(1s)
      @page = await stored_page.state()
      await race(
        () => await sleep(pause - 1s),
        () => await until source.answer?.snapshot.contents != heard,
      )
    }
  }
}

// What's on the screen only says when to ask. It's never stored, since it may have fallen behind.
fn update_copy() {
  if not server_check.is_due()
      and source.answer is some(own)
      and is_stored(own.snapshot, Clock.now()) {
    @has_storage_failed = false
    return
  }

  fresh = await server_check.check() else return
  is_kept = is_stored(fresh, fresh.as_of) or await offline_copy.replace_with(fresh)
  @has_storage_failed = not is_kept
}

// A browser that can't store anything still has to notice an outage.
fn go_without_copy() {
  @has_storage_failed = true
  if server_check.is_due() { _ = await server_check.check() }
}

// Whether the copy is the same but for its time, and that doesn't need renewing yet.
fn is_stored(snapshot: Snapshot, now: Moment) -> Bool {
  offline_copy.stored is some(it)
    and it == Snapshot { ..snapshot, as_of: it.as_of }
    and it.is_within(renew_after, now)
}
