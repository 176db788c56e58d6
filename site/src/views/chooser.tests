import test_tabs { css, open_tab, role, wait }
import ../known_trails { home_by_tunnel, nearly_home }
import ../playing { click_cards, clock, dateline, enter_morning, open_game, reopen }

with test_tabs

test "a typed morning plays no card and survives a reload, and a bad one changes nothing" {
  set_time_limit(120s)
  tab = open_tab("/")
  tab.set_frame_rate(2)
  expect dateline(tab) == "Morning 1 · Fair"
  enter_morning(tab, "12")
  expect (dateline(tab), clock(tab)) == ("Morning 12 · Baked ground", "600 s")
  expect tab.texts(css(".weather")) == ["Baked ground: nothing topples."]
  for refused in ["0", "331", "2.5", ""] {
    tab.reload()
    expect tab.count(role(:alert)) == 0
    enter_morning(tab, refused)
    expect tab.texts(role(:alert)) == ["A morning is a whole number from 1 to 330."]
    expect (dateline(tab), clock(tab)) == ("Morning 12 · Baked ground", "600 s")
  }

  enter_morning(tab, "330")
  expect dateline(tab) == "Morning 330 · Crows" and tab.count(role(:alert)) == 0
  expect tab.texts(css(".label")) == ["Run to the Camel's Skull"]
  tab.click("Next morning")
  expect (dateline(tab), clock(tab)) == ("Morning 1 · Fair", "600 s")
}

test "a morning can be chosen only before her first card, and under her finished saga" {
  set_time_limit(120s)
  tab = open_game()
  expect tab.is_visible("Next morning")
  click_cards(tab, "1")
  expect not tab.is_visible("Next morning")
  reopen(tab, trail: home_by_tunnel)
  enter_morning(tab, "0")
  expect tab.texts(css(".book h2")) == ["Argenta the Empty-Worded"]
  tab.click("Next morning")
  expect (dateline(tab), clock(tab)) == ("Morning 5 · Crows", "600 s")
  tab.visit("/?saga={nearly_home}1")
  expect not tab.is_visible("Next morning")
}

test "the Enter that leaves a saga for another morning doesn't go on to take the road" {
  tab = open_game(trail: "{nearly_home}1")
  tab.type("Morning", "11")
  tab.key_down("enter")
  wait(1s)
  tab.key_repeat("enter")
  tab.key_up("enter")
  wait(3s)
  expect (dateline(tab), clock(tab)) == ("Morning 11 · Fair", "600 s")
}
