// Says that a screen is drawn with no server, and how old its binder is. It's printed too.
import icons { Icon }
import locale
import notices

// This goes above every such screen, in `Shell`.
pub view OfflineNotice(as_of: Moment) {
  var now = Clock.now()
  live is_old = @now - as_of > 24h * 7

  task tell_the_time {
    loop {
      await sleep(30s)
      @now = Clock.now()
    }
  }

  // Stet's own notice of the outage says less, and covers a phone's links.
  task dismiss_the_other {
    run while notices.all.first_where(it => it.kind is :out_of_date and not it.is_page_out_of_date)
      is some(other)

    other.choose(:dismiss)
  }

  <div class="offline-notice" class.old={@is_old} role={if @is_old { "alert" } else { "status" }}>
    <Icon name={if @is_old { icons.triangle_alert } else { icons.cloud_off }}/>
    <p>
      <strong>
        "Offline copy, as of {locale.date_time(as_of)}"
        if @is_old { ", over a week old" }
        "."
      </strong>
      <span>" The server can't be reached. Ticks still work, but nothing can be changed."</span>
    </p>
  </div>
}
