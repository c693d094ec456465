// Keeps this browser's copy of the binder current.
import tab
import ../../share/model { Binder }
import ../../src/account { Me }
import ../../src/binder
import ./offline_copy { OfflineCopy }
import ./source

// A change has to reach the copy within ten seconds.
const pause = 4s

// The copy's time may be five minutes early, and a browser may hold up a hidden tab for one.
const renew_after = 2m

fn copy_of(contents: Binder, me: Me, as_of: Moment) -> OfflineCopy {
  OfflineCopy { contents, as_of, reader_name: me.name, is_admin: me.is_admin }
}

// A time in the future means that the clock has been put right since.
fn is_up_to_date(stored: OfflineCopy?, contents: Binder, me: Me, now: Moment) -> Bool {
  stored is some(it)
    and it == copy_of(contents, me, it.as_of)
    and it.as_of <= now < it.as_of + renew_after
}

// Does its work for as long as it's drawn.
pub view Keeper() {
  task keep {
    run while not Server.session_ended

    loop {
      shown = source.contents
      await update()
      await sleep(1s)
      await race(() => await sleep(pause - 1s), () => await until source.contents != shown)
    }
  }
}

// What's on the screen only says when to ask. It's never stored, since it may have fallen behind.
fn update() {
  if not await offline_copy.load() { return }

  // A hidden tab isn't told of changes.
  asked_at = Clock.now()
  if tab.visible and is_up_to_date(offline_copy.stored, source.contents, source.me, asked_at) {
    return
  }

  (contents, me) = await all(() => await Server.binder.contents(), () => await Server.account.me())
    catch _ { return }

  if contents != source.contents or me != source.me { Server.refresh() }
  if not is_up_to_date(offline_copy.stored, contents, me, asked_at) {
    await offline_copy.replace_with(copy_of(contents, me, asked_at))
  }
}
