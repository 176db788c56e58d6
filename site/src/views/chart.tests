// The chart on the page: her thread, the bands, the preview and the roads home.
import test_tabs { css }
import ../known_trails { to_the_locust }
import ../playing { clock, open_game }

with test_tabs

test "the chart shows her thread, and when each deed is help" {
  tab = open_game(trail: "1312")
  expect tab.attribute(css(".actual polyline"), "points") == "0,0 20,42 26,42 46,84 50,84"

  // The antlion was promised at 50 s, and is help from 345 s to 430 s after that.
  band = css(".actual rect.help[y='74']")
  expect (tab.attribute(band, "x"), tab.attribute(band, "width")) == (some("395"), some("85"))
}

test "a card under the pointer is previewed on the chart, and costs nothing" {
  tab = open_game(trail: "1")
  expect tab.count(css(".preview")) == 0
  tab.hover(css(".choice:nth-child(3)"))
  expect tab.attribute(css(".preview rect.help"), "x") == "464" and clock(tab) == "580 s"
  tab.hover(css("h2"))
  expect tab.count(css(".preview")) == 0
}

test "a card that's reached by Tab is previewed on the chart too" {
  tab = open_game(trail: "1")
  for _ in 0..3 { tab.press("tab") }
  expect tab.attribute(css(".preview rect.help"), "x") == "464"
}

test "the chart adds up the roads home" {
  // Seven roads of 29 s, from 242 s, and glare of 4, 4, 5, 5, 6, 6 and 7 s.
  tab = open_game(trail: "{to_the_locust}3")
  expect tab.texts(css(".forecast"))
    == ["With this load, the roads home take 240 s if she keeps what she borrowed"]
}

test "the roads home say so when they count on something borrowed" {
  set_time_limit(120s)
  (saved, is_counted_on) = each(
    ("11111113111111", false),  // She has borrowed nothing.
    ("11111113111211", false),  // The blade.
    ("12111113111111", true),   // The thistledown.
    ("11111213111111", true),   // The dew.
    ("11111111111111", true),   // The sling.
  )
  tab = open_game(trail: saved)
  expect tab.has_text(css(".forecast"), " s if she keeps what she borrowed") == is_counted_on
}
