// The second of the defenses that workbag.stet lists for coming back to a repair.
//
// Chromium keeps a page that's been left, to show again on Back or Forward. If another site was
// visited in between, that page goes on reading its old copy of the tab's storage, even after a
// reload. But a kept page that's sent a message is thrown away, and then it's loaded afresh.
import browser

// This is a port since the simulated browser has no channels.
pub port Visits {
  // From now on, this visit is among those that `drop_kept` reaches.
  join()

  // Has the browser throw away the other visits that it has kept.
  drop_kept()
}

var channel: BroadcastChannel? = none

pub data BrowserVisits {}

pub BrowserVisits is Visits {
  // A browser that allows the page no storage may refuse it a channel too, and then needs none.
  fn join(self) {
    visits.channel = BroadcastChannel("knitting-rescue-visits") catch _ { return }
  }

  fn drop_kept(self) {
    if visits.channel is some(channel) { channel.post_message(none) }
  }
}
