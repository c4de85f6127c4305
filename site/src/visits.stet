// A tab can hold several visits to the page, and the browser may keep the earlier ones in memory to
// wake on Back or Forward. Only the latest knows the tab's play, so no other may carry on.
//
// A woken visit can't just read the tab's storage again. Chromium may give it the texts as they
// were when it fell asleep, even after a reload. So each visit sends a message to the one before
// it, which makes Chromium drop that one from memory, and load the page afresh on Back.
import browser
import page

// This is a port because the simulated browser has no channels, so tests would all need Chromium.
pub port Visits {
  displace(earlier: Str, name: Str)
}

pub data Channels {}

pub Channels is Visits {
  fn displace(self, earlier: Str, name: Str) {
    // A browser that blocks storage may refuse channels too.
    sender = BroadcastChannel(earlier) catch _ { return }
    sender.post_message("")
    sender.close()

    // A visit that's awake has nothing to do, since the message is from another tab.
    BroadcastChannel(name).on_message(_ => {})
  }
}

// This visit was woken after another had run, and is about to be reloaded.
pub var is_outdated = false

// Visits that can't use storage all have the same name.
fn latest_visit() -> Text { Storage.get(:session, "visit") else "unnamed" }

task take_over {
  earlier = latest_visit()

  // If storage is full, the earlier name still has to go.
  _ = Storage.set(:session, "visit", none)
  _ = Storage.set(:session, "visit", page.uuid())
  name = latest_visit()
  Visits.displace(earlier, name)

  // Another browser may wake a visit in spite of the message.
  while latest_visit() == name { await Window.wait_for(["pageshow"]) }
  @is_outdated = true
  Nav.reload()
}
