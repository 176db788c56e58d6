import test_tabs { css, wait }
import ../playing { open_game }
import ../trail
import ../wandering

with test_tabs

// The trail of some random homecoming.
fn homecoming_on(morning: Int) -> Text {
  for seed in 0..100 {
    trip = wandering.finished(u64(seed), morning: morning)
    if trip.phase == :home { return trail.of(trip) }
  }

  panic("no ant got home")
}

test "a full almanac fits a phone, and its last entry opens at the top of its saga" {
  set_time_limit(120s)
  tab = open_game(trail: "327-")
  tab.resize(320, 640)
  tab.store(:local, "almanac", List.filled_by(330, i => homecoming_on(330 - i)).join("\n"))
  var mornings = tab.texts(css(".almanac a"))
  while not tab.is_disabled("Next page") {
    expect not tab.overflows_horizontally(css("html"))
    tab.click("Next page")
    mornings.extend(tab.texts(css(".almanac a")))
  }

  expect mornings == List.filled_by(330, i => "Morning {i + 1}")
  tab.click("Morning 330")
  wait(1s)
  expect tab.texts(css(".dateline")) == ["Morning 330 · Crows"]
  expect 0.0 <= tab.bounding_box(css(".book h2")).y < 600.0
  expect not tab.overflows_horizontally(css("html"))
}
