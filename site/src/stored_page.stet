// Whether the page itself would load with no server. Stet's service worker stores it, as app.stet
// asks, but nothing says whether that worked.
import browser

pub type PageState = stored | on_its_way | missing

pub fn state() -> PageState {
  // A browser only has service workers on https, and may have them turned off.
  workers = navigator.service_worker catch _ { return :missing }
  worker = (await workers.get_registration() catch _ { return :missing }) else return :missing
  if worker.active is none {
    return if (worker.installing else worker.waiting) is none { :missing } else { :on_its_way }
  }

  found = await window.caches.match("/", ignore_search: true) catch _ { return :missing }
  if found is none { :missing } else { :stored }
}
