// Tells a ward beforehand whether this device would open the binder with no server.
import icons { Icon }
import ../../share/model { Binder }
import ./keeper
import ./offline_copy { Snapshot }
import ./source
import ./stored_page { PageState }

type Readiness = ready | unsure | binder_not_stored | page_not_stored

// `current` is the server's binder, or none while the server can't be heard.
fn readiness_of(
  current: Binder?,
  stored: Snapshot?,
  has_storage_failed: Bool,
  page: PageState,
) -> Readiness {
  claim (result is :ready)
    == (stored is some(it)
      and current == it.contents
      and not has_storage_failed
      and page is :stored)

  if current is none { return :unsure }
  if has_storage_failed { return :binder_not_stored }
  match page {
    :missing => :page_not_stored
    :stored if stored?.contents == current => :ready
    else => :unsure
  }
}

pub view ReadinessLine() {
  live readiness = readiness_of(
    if source.contact.is_hearing { source.contents } else { none },
    offline_copy.stored,
    keeper.has_storage_failed,
    keeper.page,
  )

  <p class="readiness" class.warning={@readiness is :binder_not_stored | :page_not_stored}>
    match @readiness {
      :ready => {
        <Icon name={icons.check}/> "Ready for an outage on this device"
      }
      :unsure => {}
      :binder_not_stored => "This device can't keep a current copy. Its storage may be full or blocked."
      :page_not_stored => "This device can't keep a current copy. Its browser won't store this page."
    }
  </p>
}
