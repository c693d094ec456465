// The copy of the binder that this browser keeps. It's one file, so it's replaced whole, along with
// its time, or not at all. Files are stored apart from the ticks. Like those, they belong to one
// account: Stet erases them when it signs out, and hides them once it hears that the session ended.
import browser
import json { Json }
import page
import ../../share/model { Binder }

// A binder with its time, whether it has just come from the server or was stored. The server had
// `contents` at `as_of` or later. The rest is for drawing the bar, and gives no right.
pub data Snapshot { contents: Binder, as_of: Moment, reader_name: Text, is_admin: Bool }

pub Snapshot is Json { is_saved = true }

// A time in the future means that the clock has been put right since.
pub fn Snapshot.is_within(self, age: Duration, now: Moment) -> Bool { @as_of <= now < @as_of + age }

const file_key = "binder"

// The copy, as this tab last read or wrote it.
pub var stored: Snapshot? = none

// Each write names its file afresh, so a tab can tell if there's been one without reading it all.
var stored_name: Text? = none

// Brings `stored` up to date with other tabs' writes. Returns false if the browser refuses.
pub fn load() -> Bool {
  match await Storage.get_file(file_key) {
    :failed(_) => return false
    :missing => (@stored, @stored_name) = (none, none)
    :found(file) => if @stored_name != Files.name(file) {
      text = await Files.read_text(file)
      @stored = if text is some(whole) { json.try_decode<Snapshot>(whole) } else { none }
      @stored_name = Files.name(file)
    }
  }

  true
}

// `fresh` has to have been asked for since the last `load`. It's then at least as new as what that
// found, whatever the clock says. If another tab has written since, either may be the newer, so
// this leaves theirs. It returns false if the browser refuses, and so neither was written.
pub fn replace_with(fresh: Snapshot) -> Bool {
  if not navigator.supports("locks") { return false }
  before = @stored_name
  _ = await navigator.locks.request(file_key, _ => await write_unless_overtaken(fresh)) catch _ {}
  @stored_name != before
}

fn write_unless_overtaken(fresh: Snapshot) {
  expected = @stored_name
  if not await load() or @stored_name != expected { return }

  name = page.uuid()
  file = Files.from_bytes(name, "application/json", json.encode(fresh))
  if await Storage.set_file(file_key, file) { (@stored, @stored_name) = (fresh, name) }
}
