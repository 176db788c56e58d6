// The clock, her load and her gifts, as they lie over the picture.
import test_tabs { css, wait }
import ../playing { click_cards, clock, dateline, open_game, press_keys }

with test_tabs

test "time spent reading is free" {
  tab = open_game()
  click_cards(tab, "1")
  wait(15s)
  expect clock(tab) == "580 s"
}

test "the longest dateline keeps clear of the gauges on a phone" {
  tab = open_game(trail: "327-11111111111113")
  tab.resize(320, 640)
  expect dateline(tab) == "Morning 327 · Baked ground"
  title = tab.bounding_box(css(".stage hgroup"))
  expect title.x + title.width <= tab.bounding_box(css(".gauges")).x
}

test "the clock turns red at 90 s" {
  set_time_limit(120s)
  tab = open_game()
  press_keys(tab, "13131 11213 12131 21211")
  expect clock(tab) == "91 s" and tab.count(css(".clock.urgent")) == 0
  expect tab.texts(css(".label"))[1] == "Drop a crumb"
  press_keys(tab, "2")
  expect clock(tab) == "90 s" and tab.count(css(".clock.urgent")) == 1
}
