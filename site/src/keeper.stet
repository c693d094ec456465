// Keeps this browser's copy of the binder current.
import notices
import tab
import ../../share/model { Binder }
import ../../src/account { Me }
import ../../src/binder
import ./offline_copy { OfflineCopy }
import ./source
import ./stored_page { PageState }

// A change has to reach the copy within ten seconds.
const pause = 4s

// The copy's time may be five minutes early, and a browser may hold up a hidden tab for one.
const renew_after = 2m

fn copy_of(contents: Binder, me: Me, as_of: Moment) -> OfflineCopy {
  OfflineCopy { contents, as_of, reader_name: me.name, is_admin: me.is_admin }
}

// A time in the future means that the clock has been put right since.
fn is_up_to_date(stored: OfflineCopy?, contents: Binder, me: Me, now: Moment) -> Bool {
  stored is some(it)
    and it == copy_of(contents, me, it.as_of)
    and it.as_of <= now < it.as_of + renew_after
}

// How the last round went: whether the browser refused the copy, or the server didn't answer.
pub var is_refused = false
var is_unanswered = false
pub var page = PageState.on_its_way

pub live is_cut_off = @is_unanswered or notices.all.any(it => it.kind is :out_of_date)

// Does its work for as long as it's drawn.
pub view Keeper() {
  task keep {
    run while not Server.session_ended

    loop {
      shown = source.contents
      await update()
      await sleep(1s)
      @page = await stored_page.state()
      await race(() => await sleep(pause - 1s), () => await until source.contents != shown)
    }
  }
}

// What's on the screen only says when to ask. It's never stored, since it may have fallen behind.
fn update() {
  if not await offline_copy.load() {
    (@is_refused, @is_unanswered) = (true, false)
    return
  }

  // A hidden tab isn't told of changes.
  asked_at = Clock.now()
  is_following = tab.visible and not @is_cut_off
  if is_following and is_up_to_date(offline_copy.stored, source.contents, source.me, asked_at) {
    @is_refused = false
    return
  }

  (contents, me) = await all(
    () => await Server.binder.contents(),
    () => await Server.account.me(),
  ) catch _ {
    @is_unanswered = true
    return
  }

  @is_unanswered = false
  if contents != source.contents or me != source.me { Server.refresh() }
  is_kept = is_up_to_date(offline_copy.stored, contents, me, asked_at)
    or await offline_copy.replace_with(copy_of(contents, me, asked_at))
  @is_refused = not is_kept
}
