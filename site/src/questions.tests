// What a tap, a click or a key does just after a question has closed.
import test_tabs { BrowserTab, css, open_blank_tab, wait }
import ./playing { clock, play }

with test_tabs

const pebble = ".choice:nth-child(3)"

// She's at the pit with 554 s, on a phone, and "Keep going" has just been tapped.
fn keep_going() -> BrowserTab {
  tab = open_blank_tab()
  tab.add_touch_screen()
  tab.resize(390, 800)
  tab.set_frame_rate(2)
  tab.visit("/")
  play(tab, "111")
  tab.tap("Start over")
  (button, behind) = (tab.bounding_box("Keep going"), tab.bounding_box(css(pebble)))
  expect behind.y < button.y + button.height / 2.0 < behind.y + behind.height
  tab.tap("Keep going")
  tab
}

test "a slow double tap on “Keep going” doesn't roll the pebble behind it" {
  set_time_limit(120s)
  tab = keep_going()
  wait(each(450ms, 900ms))
  tab.tap(css(pebble))
  wait(3s)
  expect clock(tab) == "554 s"
  tab.tap(css(pebble))
  wait(3s)
  expect clock(tab) == "532 s"
}

test "a key works straight after “Keep going”" {
  set_time_limit(120s)
  tab = keep_going()
  tab.press("1")
  wait(3s)
  expect clock(tab) == "550 s"
}
