// Which number key, tap or click plays a card. Enter has enter.tests.
import test_tabs { BrowserTab, css, open_blank_tab, wait }
import ../known_trails { nearly_home }
import ../playing { click_cards, clock, open_game, press_key, press_keys, reopen }

with test_tabs

test "a number key plays its card, but not if it's pressed twice or held" {
  tab = open_game(trail: "1")
  tab.press("4")
  tab.press("2")
  tab.press("1")
  wait(3s)
  expect clock(tab) == "562 s"
  tab.key_down("1")
  wait(3s)
  tab.key_repeat("1")
  wait(3s)
  expect clock(tab) == "542 s"
}

test "a key or a click plays the card with that number, and saves the digit that it always had" {
  set_time_limit(120s)
  (number, left, saved) = each(("1", "574 s", "\"13\""), ("3", "556 s", "\"11\""))
  tab = open_game()
  press_keys(tab, "1")
  if each("key", "click") == "key" { press_keys(tab, number) } else { click_cards(tab, number) }
  expect clock(tab) == left and tab.stored(:local, "trail") == saved
  tab.reload()
  expect clock(tab) == left
}

const pebble = ".choice:nth-child(3)"

// She's at the pit with 554 s, on a phone, and "Keep going" has just been tapped.
fn keep_going() -> BrowserTab {
  tab = open_blank_tab()
  tab.add_touch_screen()
  tab.resize(390, 800)
  tab.set_frame_rate(2)
  tab.visit("/")
  click_cards(tab, "111")
  tab.tap("Start over")
  (button, behind) = (tab.bounding_box("Keep going"), tab.bounding_box(css(pebble)))
  expect behind.y < button.y + button.height / 2.0 < behind.y + behind.height
  tab.tap("Keep going")
  tab
}

test "a slow double tap on “Keep going” doesn't roll the pebble behind it" {
  set_time_limit(120s)
  tab = keep_going()
  wait(each(450ms, 900ms))
  tab.tap(css(pebble))
  wait(3s)
  expect clock(tab) == "554 s"
  tab.tap(css(pebble))
  wait(3s)
  expect clock(tab) == "532 s"
}

test "a key works straight after “Keep going”" {
  set_time_limit(120s)
  tab = keep_going()
  press_key(tab, "1")
  expect clock(tab) == "550 s"
}

type Question = start_over | try_morning
type Answer = accept | decline | escape

// Answers a question, and gets to the cards with no time lost. Returns the clock as it is then.
fn answer(tab: BrowserTab, question: Question, given: Answer) -> Text {
  reopen(tab, trail: "13")
  if question == :try_morning { tab.visit("/?saga={nearly_home}1") }
  tab.click(if question == :start_over { "Start over" } else { "Try this morning" })
  match given {
    :accept => tab.click("Send out another ant")
    :decline => tab.click(if question == :start_over { "Keep going" } else { "Keep my ant" })
    :escape => tab.press("escape")
  }

  if question == :try_morning and given != :accept { tab.click("Lead an ant of your own") }
  clock(tab)
}

test "for a second after any question closes, only a key plays a card" {
  set_time_limit(180s)
  (question, given) = (each(Question.all), each(Answer.all))
  tab = open_game()
  road = css(".choice")
  for (press, delay, plays) in [
    ("click", 0ms, false),
    ("tap", 990ms, false),
    ("long press", 900ms, false),  // It ends after the second is up.
    ("click", 1010ms, true),
    ("enter", 0ms, true),
    ("space", 0ms, true),
  ] {
    before = answer(tab, question, given)
    wait(delay)
    match press {
      "click" => tab.click(road)
      "tap" => tab.tap(road)
      "long press" => {
        tab.hover(road)
        tab.pointer_down()
        wait(300ms)
        tab.pointer_up()
      }
      else => tab.press_in(road, press)
    }

    wait(3s)
    expect (press, clock(tab) != before) == (press, plays)
  }
}

test "a click that played nothing doesn't leave its card for Enter to play" {
  set_time_limit(120s)
  tab = keep_going()
  tab.click(css(pebble))
  wait(2s)
  press_key(tab, "enter")
  expect clock(tab) == "554 s"
}

test "a key that's pressed with Ctrl or Alt plays nothing" {
  set_time_limit(120s)
  tab = open_game()
  for key in ["1", "ctrl+1", "alt+1"] {
    press_key(tab, key)
    expect clock(tab) == "580 s"
  }

  press_key(tab, "1")
  tab.click(css(".picture"))
  press_key(tab, "ctrl+enter")
  expect clock(tab) == "574 s"
  press_key(tab, "enter")
  expect clock(tab) == "554 s"
}
