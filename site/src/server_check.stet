// Asks the server whether it's there. The screens go by `source.contact`, which this keeps true.
import tab
import ../../src/account
import ../../src/binder
import ./offline_copy { Snapshot }
import ./source { Answer }

// A lost server has to be noticed within a minute, and a query waits half of that for a silent one.
const check_after = 15s

// A hidden tab isn't told of changes, so it has to ask every time.
pub fn is_due() -> Bool {
  is_recent = source.answer is some(own) and own.snapshot.is_within(check_after, Clock.now())
  not (tab.visible and source.contact.is_hearing and is_recent)
}

// Asks for the binder, and tells `source` what came of that. Returns none if it didn't come.
pub fn check() -> Snapshot? {
  asked_at = Clock.now()
  (contents, me) = await all(
    () => await Server.binder.contents(),
    () => await Server.account.me(),
  ) catch error {
    if error.kind is not :signed_out { source.note_no_answer() }
    return none
  }

  fresh = Answer(contents, me, asked_at)
  if not source.confirm(fresh) { Server.refresh() }
  fresh.snapshot
}

// For a step that can't be undone, since an open binder may not have noticed yet that its server
// has gone. This leaves `source.contact` as it is.
pub fn answers_promptly() -> Bool {
  source.contact.has_answered
    and await race(
      () => {
        _ = await Server.account.me() catch error { return error.kind is :signed_out }
        true
      },
      () => {
        await sleep(1500ms)
        false
      },
    )
}
