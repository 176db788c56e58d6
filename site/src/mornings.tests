// Journeys on other mornings than the first, as the page shows them.
import test_tabs { css }
import ./playing { chart_rows, click_cards, clock, dateline, open_game, reopen }

with test_tabs

test "a morning has its own order, its own seasons, and only the deeds that its weather allows" {
  tab = open_game(trail: "2-1")
  expect chart_rows(tab) == "Nest Pit Skull Cairn Thistle Bottle Dune Locust"
  expect clock(tab) == "580 s" and tab.texts(css(".kind")) == ["1 Promise", "2 Leave for later"]
  expect tab.texts(css(".cost")) == ["4 s", "12 s"]
  expect tab.texts(css(".note"))
    == ["Help if she's back 415–499 s later", "Help if she's back 425–509 s later"]
  reopen(tab, trail: "2-1111111")
  expect clock(tab) == "496 s" and tab.texts(css("h2")) == ["The Thistle"]
  expect tab.texts(css(".label"))
    == ["Promise a lost sister you'll lead her home", "Borrow its last seed for a parasol"]
  expect tab.texts(css(".good-note"))
    == ["Help if she's back up to 294 s later", "Help if she's back 200–289 s later"]
  reopen(tab, trail: "330-")
  expect chart_rows(tab) == "Nest Skull Pit Bottle Cairn Dune Thistle Locust"
}

test "a grub that's five stops nearer the nest is done 350 s later, to the second" {
  tab = open_game(trail: "3-1")
  expect chart_rows(tab) == "Nest Bottle Thistle Pit Skull Cairn Dune Locust"
  expect tab.texts(css(".hint"))[0] == "The glass will roast it, given time. Don't overdo it."
  reopen(tab, trail: "3-1212121111121212222111121")
  expect clock(tab) == "157 s" and tab.texts(css(".omen")) == ["help"]
  expect tab.texts(css(".cause span")) == ["415 s ago: Put a grub under the burning spot"]
  reopen(tab, trail: "3-121212121212111223121122111")
  expect clock(tab) == "158 s" and tab.texts(css(".omen")) == ["trouble"]
  expect tab.texts(css(".cause span")) == ["414 s ago: Put a grub under the burning spot"]
  expect tab.texts(css(".kind"))[0] == "1 Wait" and tab.texts(css(".cost"))[0] == "1 s"
}

test "two shortcuts from one stop are offered in the order that she learned them" {
  tab = open_game(trail: "3-1111121111121212")
  expect clock(tab) == "297 s" and tab.texts(css(".load")) == ["5 crumbs"]
  expect tab.texts(css("h2")) == ["The Beetle's Dune"]
  expect tab.texts(css(".cost")) == ["40 s", "38 s", "38 s", "1 s"]
  expect tab.texts(css(".label")) == [
    "Run to the Lizard's Cairn",
    "Take the spider's dragline to the Camel's Skull",
    "Take the slip face to the Camel's Skull",
    "Drop a crumb",
  ]
  click_cards(tab, each("2", "3"))
  expect clock(tab) == "259 s" and tab.texts(css("h2")) == ["The Camel's Skull"]
}

test "a shortcut may end at the nest" {
  tab = open_game(trail: "4-12121112131211132121111")
  expect clock(tab) == "220 s" and tab.texts(css(".load")) == ["2 crumbs"]
  expect tab.texts(css("h2")) == ["The Lizard's Cairn"]
  expect tab.texts(css(".label"))[1] == "Take the jerboa's tunnel to the Nest"
  expect tab.texts(css(".cost"))[1] == "36 s"
  expect tab.texts(css("[data-kind=Shortcut] .note"))
    == ["Skips the Camel's Skull", "Skips the Thistle, and breaks her word"]
  click_cards(tab, "2")
  expect tab.texts(css(".book h2")) == ["Argenta the Empty-Worded"]
  expect tab.has_text(css(".summary"), "Home with 2 crumbs and 184 s to spare.")
  expect tab.texts(css(".spread h3")) == [
    "The Nest",
    "The Thistle",
    "The Camel's Skull",
    "The Lizard's Cairn",
    "The Beetle's Dune",
    "The Blue Bottle",
    "The Antlion's Pit",
  ]
  expect tab.texts(css(".back .rubric"))[..2] == ["Passed by · word broken", "Passed by"]
}

test "a shortcut may start at the locust" {
  tab = open_game(trail: "10-12121213121312")
  expect chart_rows(tab) == "Nest Pit Bottle Cairn Dune Skull Thistle Locust"
  expect clock(tab) == "410 s" and tab.texts(css(".load")) == ["5 crumbs"]
  expect tab.texts(css("h2")) == ["The Fallen Locust"]
  expect tab.texts(css(".cost")) == ["38 s", "36 s", "1 s"]
  expect tab.texts(css(".label"))[1] == "Take the spider's dragline to the Camel's Skull"
  expect tab.texts(css("[data-kind=Shortcut] .note")).has("Skips the Thistle, and breaks her word")
  click_cards(tab, "2")
  expect clock(tab) == "374 s" and tab.texts(css(".kind")) == ["1 Act", "2 Wait"]
  expect tab.texts(css(".cost")) == ["4 s", "14 s"]
}

test "the game names its morning and weather, and says what that forbids until her first card" {
  set_time_limit(120s)
  tab = open_game()
  for (saved, heading, rule, deeds) in [
    (
      "",
      "Morning 1 · Fair",
      "Fair: every deed is offered.",
      "topple, borrow, promise and leave things for later",
    ),
    (
      "2-",
      "Morning 2 · Baked ground",
      "Baked ground: nothing topples.",
      "borrow, promise and leave things for later",
    ),
    (
      "3-",
      "Morning 3 · Drought",
      "Drought: nothing can be borrowed.",
      "topple, promise and leave things for later",
    ),
    (
      "4-",
      "Morning 4 · Ill will",
      "Ill will: nobody takes a promise.",
      "topple, borrow and leave things for later",
    ),
    (
      "330-",
      "Morning 330 · Crows",
      "Crows: nothing can be left for later.",
      "topple, borrow and promise",
    ),
  ] {
    reopen(tab, trail: saved)
    expect tab.texts(css("[aria-live] .weather")) == [rule]
    expect tab.has_text(css(".briefing"), "On the way out you'll {deeds}. Then")
    click_cards(tab, "1")
    expect dateline(tab) == heading and tab.count(css(".weather")) == 0
  }
}
