import test_tabs { BrowserTab, css, wait }
import ./known_trails { to_the_locust }
import ./playing { click_cards, clock, open_game, reopen }

with test_tabs

test "a card shows its cost, and the clock loses just that much" {
  tab = open_game()
  expect clock(tab) == "600 s" and tab.texts(css(".cost")) == ["20 s"]
  click_cards(tab, "1")
  expect clock(tab) == "580 s" and tab.texts(css("h2")) == ["The Thistle"]
  expect tab.texts(css(".cost")) == ["6 s", "18 s", "24 s"]
  expect tab.texts(css(".note")) == [
    "Help if she's back up to 504 s later",
    "Help if she's back 410–499 s later",
    "No glare on any road",
    "Help if she's back 420–529 s later",
  ]
  click_cards(tab, "2")
  expect clock(tab) == "562 s"
  expect tab.texts(css(".gauges li")) == ["Thistledown: no glare on any road"]
  expect tab.is_visible("“Until the wind comes,” the old thistle said.")
}

test "time spent reading is free" {
  tab = open_game()
  click_cards(tab, "1")
  wait(15s)
  expect clock(tab) == "580 s"
}

test "nothing can be chosen until the last choice has been acted out" {
  tab = open_game()
  tab.click(css(".choice"))
  expect tab.count(css(".choice:disabled")) == 3
  wait(3s)
  expect tab.count(css(".choice:disabled")) == 0
}

test "the road home says what it costs, and what she'll find" {
  tab = open_game(trail: to_the_locust)
  expect clock(tab) == "394 s"
  click_cards(tab, "3")
  expect tab.texts(css(".hint")) == ["16 s of running + 4 s of glare + 13 s of load"]
  expect tab.texts(css(".note")) == ["She'll find help there", "−1 crumb"]
  click_cards(tab, "1")
  expect tab.texts(css(".cause span")) == ["88 s ago: Put a grub under the burning spot"]
  expect tab.texts(css(".omen")) == ["help"]
  click_cards(tab, "1")
  expect tab.texts(css(".load")) == ["12 crumbs"]
}

test "a shortcut names the places and the debts that it skips" {
  tab = open_game(trail: "{to_the_locust}11211")
  expect tab.texts(css(".label"))[1] == "Take the jerboa's tunnel to the Antlion's Pit"
  expect tab.texts(css("[data-kind=Shortcut] .note")) == [
    "She'll find trouble there",
    "Skips the Camel's Skull, and breaks her word",
    "Skips the Beetle's Dune, and breaks her word",
  ]
  click_cards(tab, "2")
  expect tab.texts(css("h2")) == ["The Antlion's Pit"]
}

test "the skull's shadow is long on the way out, and has shrunk on the way home" {
  tab = open_game(trail: "1312121")
  tab.resize(1280, 800)
  wait(1s)
  expect tab.texts(css("h2")) == ["The Camel's Skull"] and is_shaded(tab, 879.0, 401.0)
  reopen(tab, trail: "{to_the_locust}311111")
  wait(1s)
  expect tab.texts(css("h2")) == ["The Camel's Skull"] and not is_shaded(tab, 879.0, 401.0)
  expect is_shaded(tab, 736.0, 365.0)
}

fn is_shaded(tab: BrowserTab, x: F64, y: F64) -> Bool {
  tab.color_at(css(".stage canvas"), x, y).r < 215
}

test "the chart shows her thread, and when each deed is help" {
  tab = open_game(trail: "1312")
  expect tab.attribute(css(".actual polyline"), "points") == "0,0 20,42 26,42 46,84 50,84"

  // The antlion was promised at 50 s, and is help from 345 s to 430 s after that.
  band = css(".actual rect.help[y='74']")
  expect (tab.attribute(band, "x"), tab.attribute(band, "width")) == (some("395"), some("85"))
}

test "a card under the pointer is previewed on the chart, and costs nothing" {
  tab = open_game(trail: "1")
  expect tab.count(css(".preview")) == 0
  tab.hover(css(".choice:nth-child(3)"))
  expect tab.attribute(css(".preview rect.help"), "x") == "464" and clock(tab) == "580 s"
  tab.hover(css("h2"))
  expect tab.count(css(".preview")) == 0
}

test "the chart adds up the roads home" {
  // Seven roads of 29 s, from 242 s, and glare of 4, 4, 5, 5, 6, 6 and 7 s.
  tab = open_game(trail: "{to_the_locust}3")
  expect tab.texts(css(".forecast"))
    == ["With this load, the roads home take 240 s if she keeps what she borrowed"]
}

test "the roads home say so when they count on something borrowed" {
  set_time_limit(120s)
  (saved, is_counted_on) = each(
    ("11111113111111", false),  // She has borrowed nothing.
    ("11111113111211", false),  // The blade.
    ("12111113111111", true),   // The thistledown.
    ("11111213111111", true),   // The dew.
    ("11111111111111", true),   // The sling.
  )
  tab = open_game(trail: saved)
  expect tab.has_text(css(".forecast"), " s if she keeps what she borrowed") == is_counted_on
}

test "on a phone, a choice brings the picture back into view" {
  tab = open_game(trail: "1")
  tab.resize(360, 560)
  click_cards(tab, "3")
  expect tab.bounding_box(css(".stage")).y == 0.0 and not tab.overflows_horizontally(css("html"))
}

test "with less motion, a road is over in a moment" {
  tab = open_game()
  tab.set_reduced_motion(true)
  tab.reload()
  tab.click(css(".choice"))
  wait(1200ms)
  expect clock(tab) == "580 s" and tab.count(css(".choice:disabled")) == 0
}

test "random clicks and keys don't break the page" {
  set_time_limit(120s)
  open_game(trail: each("", to_the_locust, "4-12121112131211132121111")).run_random_steps(30)
}

test "a reply says what it does to her load, her word and her gifts" {
  tab = open_game(trail: "{to_the_locust}311111")
  expect tab.texts(css(".cause span")) == ["267 s ago: Borrow a sling of silk"]
  expect tab.texts(css(".omen")) == ["trouble"]
  expect tab.texts(css(".note"))
    == ["−2 crumbs", "Keeps her word", "Gives up the silk sling", "Breaks her word"]
  click_cards(tab, "1")
  expect tab.texts(css(".gauges li")) == ["13 crumbs", "Dewdrop: every road is 4 s quicker"]
  expect tab.is_visible("She pays the loan, and then she pays the fee.")
}

test "waiting lets a deed ripen, and changes the scene" {
  // With the wing she's back at the grub in 49 s, and it's done in 65.
  tab = open_game(trail: "{to_the_locust}11")
  expect tab.texts(css(".omen")) == ["trouble"]
  expect tab.texts(css("[data-kind=Wait] .cost")) == ["16 s"]
  click_cards(tab, "2")
  expect tab.texts(css(".omen")) == ["help"] and tab.is_visible("Take the roast")
}

test "a wait for help that she's too poor to take says so" {
  // With one crumb she can't pay the antlion in any season, so the wait changes none of her
  // replies.
  tab = open_game(trail: "11121113111211122122")
  expect tab.texts(css(".label")) == ["Run the rim without paying", "Crouch in what shade is left"]
  expect tab.texts(css("[data-kind=Wait] .note"))
    == ["Until this ripens", "Too few crumbs to keep her word"]
  click_cards(tab, "2")
  expect tab.texts(css(".label")) == ["Run the rim without paying"]
}

test "with the sling, a burden's card gives the weight that she'll really feel" {
  tab = open_game(trail: to_the_locust)
  expect tab.texts(css(".hint"))[2]
    == "Each crumb adds 1.5 s to a road while she has the sling, and then 3 s."
  click_cards(tab, "3")
  expect tab.has_text(css(".hint"), "13 s of load") and tab.texts(css(".load")) == ["9 crumbs"]
}

test "a card that's reached by Tab is previewed on the chart too" {
  tab = open_game(trail: "1")
  for _ in 0..3 { tab.press("tab") }
  expect tab.attribute(css(".preview rect.help"), "x") == "464"
}
