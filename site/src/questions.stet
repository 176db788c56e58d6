// The page's questions. One lies over the cards, so the second half of a double tap on its button
// would fall on a card.
import browser
import widgets/dialog

const stray_milliseconds = 1000.0

var closed_at: F64? = none

pub fn confirm(title: Str, detail: Str, accept: Str, decline: Str) -> Bool {
  closing = on_exit(() => @closed_at = window.performance.now())
  await dialog.confirm(title, detail: detail, accept: accept, decline: decline)
}

// It goes by when the event happened, since a busy page may hear of it much later.
pub fn has_just_closed(time_stamp: F64) -> Bool {
  @closed_at is some(closed) and time_stamp < closed + stray_milliseconds
}
