// Tells a ward beforehand whether this device would open the binder with no server.
import icons { Icon }
import ../../share/model { Binder }
import ./keeper
import ./offline_copy { Snapshot }
import ./source
import ./stored_page { PageState }

type Readiness = ready | unsure | binder_refused | page_refused

// `current` is the server's binder, or none while the server can't be heard.
fn readiness_of(
  current: Binder?,
  stored: Snapshot?,
  is_refused: Bool,
  page: PageState,
) -> Readiness {
  claim (result is :ready)
    == (stored is some(it) and current == it.contents and not is_refused and page is :stored)

  if current is none { return :unsure }
  if is_refused { return :binder_refused }
  match page {
    :missing => :page_refused
    :stored if stored?.contents == current => :ready
    else => :unsure
  }
}

pub view ReadinessLine() {
  live readiness = readiness_of(
    if keeper.is_hearing { source.contents } else { none },
    offline_copy.stored,
    keeper.is_refused,
    keeper.page,
  )

  <p class="readiness" class.warning={@readiness is :binder_refused | :page_refused}>
    match @readiness {
      :ready => {
        <Icon name={icons.check}/> "Ready for an outage on this device"
      }
      :unsure => {}
      :binder_refused => "This device can't keep a current copy. Its storage may be full or blocked."
      :page_refused => "This device can't keep a current copy. Its browser won't store this page."
    }
  </p>
}
