// A browser keeps a page that's left, and Back or Forward brings it back as it was. Chromium may go
// on giving such a page the tab's storage as it was, even after a reload. But it drops a kept page
// that's sent a message, and Back then loads that one afresh.
import browser

var channel = BroadcastChannel("saves")

pub fn drop_all() { @channel.post_message(none) }
