// Journeys on other mornings than the first, as the page shows them.
import test_tabs { BrowserTab, css, open_tab }
import ./known_trails { home_by_tunnel, nearly_home }
import ./playing { click_cards, clock, dateline, open_game, reopen }

with test_tabs

fn chart_rows(tab: BrowserTab) -> Text { tab.texts(css(".chart text[text-anchor=end]")).join(" ") }

test "a morning has its own order, its own seasons, and only the deeds that its weather allows" {
  tab = open_game(trail: "2-1")
  expect chart_rows(tab) == "Nest Pit Skull Cairn Thistle Bottle Dune Locust"
  expect clock(tab) == "580 s" and tab.texts(css(".kind")) == ["1 Promise", "2 Leave for later"]
  expect tab.texts(css(".cost")) == ["4 s", "12 s"]
  expect tab.texts(css(".note"))
    == ["Help if she's back 415–499 s later", "Help if she's back 425–509 s later"]
  reopen(tab, trail: "2-1111111")
  expect clock(tab) == "496 s" and tab.texts(css("h2")) == ["The Thistle"]
  expect tab.texts(css(".label"))
    == ["Promise a lost sister you'll lead her home", "Borrow its last seed for a parasol"]
  expect tab.texts(css(".good-note"))
    == ["Help if she's back up to 294 s later", "Help if she's back 200–289 s later"]
  reopen(tab, trail: "330-")
  expect chart_rows(tab) == "Nest Skull Pit Bottle Cairn Dune Thistle Locust"
}

test "a grub that's five stops nearer the nest is done 350 s later, to the second" {
  tab = open_game(trail: "3-1")
  expect chart_rows(tab) == "Nest Bottle Thistle Pit Skull Cairn Dune Locust"
  expect tab.texts(css(".hint"))[0] == "The glass will roast it, given time. Don't overdo it."
  reopen(tab, trail: "3-1212121111121212222111121")
  expect clock(tab) == "157 s" and tab.texts(css(".omen")) == ["help"]
  expect tab.texts(css(".cause span")) == ["415 s ago: Put a grub under the burning spot"]
  reopen(tab, trail: "3-121212121212111223121122111")
  expect clock(tab) == "158 s" and tab.texts(css(".omen")) == ["trouble"]
  expect tab.texts(css(".cause span")) == ["414 s ago: Put a grub under the burning spot"]
  expect tab.texts(css(".kind"))[0] == "1 Wait" and tab.texts(css(".cost"))[0] == "1 s"
}

test "two shortcuts from one stop are offered in the order that she learned them" {
  tab = open_game(trail: "3-1111121111121212")
  expect clock(tab) == "297 s" and tab.texts(css(".load")) == ["5 crumbs"]
  expect tab.texts(css("h2")) == ["The Beetle's Dune"]
  expect tab.texts(css(".cost")) == ["40 s", "38 s", "38 s", "1 s"]
  expect tab.texts(css(".label")) == [
    "Run to the Lizard's Cairn",
    "Take the spider's dragline to the Camel's Skull",
    "Take the slip face to the Camel's Skull",
    "Drop a crumb",
  ]
  click_cards(tab, each("2", "3"))
  expect clock(tab) == "259 s" and tab.texts(css("h2")) == ["The Camel's Skull"]
}

test "a shortcut may end at the nest" {
  tab = open_game(trail: "4-12121112131211132121111")
  expect clock(tab) == "220 s" and tab.texts(css(".load")) == ["2 crumbs"]
  expect tab.texts(css("h2")) == ["The Lizard's Cairn"]
  expect tab.texts(css(".label"))[1] == "Take the jerboa's tunnel to the Nest"
  expect tab.texts(css(".cost"))[1] == "36 s"
  expect tab.texts(css("[data-kind=Shortcut] .note"))
    == ["Skips the Camel's Skull", "Skips the Thistle, and breaks her word"]
  click_cards(tab, "2")
  expect tab.texts(css(".book h2")) == ["Argenta the Empty-Worded"]
  expect tab.has_text(css(".summary"), "Home with 2 crumbs and 184 s to spare.")
  expect tab.texts(css(".spread h3")) == [
    "The Nest",
    "The Thistle",
    "The Camel's Skull",
    "The Lizard's Cairn",
    "The Beetle's Dune",
    "The Blue Bottle",
    "The Antlion's Pit",
  ]
  expect tab.texts(css(".back .rubric"))[..2] == ["Passed by · word broken", "Passed by"]
}

test "a shortcut may start at the locust" {
  tab = open_game(trail: "10-12121213121312")
  expect chart_rows(tab) == "Nest Pit Bottle Cairn Dune Skull Thistle Locust"
  expect clock(tab) == "410 s" and tab.texts(css(".load")) == ["5 crumbs"]
  expect tab.texts(css("h2")) == ["The Fallen Locust"]
  expect tab.texts(css(".cost")) == ["38 s", "36 s", "1 s"]
  expect tab.texts(css(".label"))[1] == "Take the spider's dragline to the Camel's Skull"
  expect tab.texts(css("[data-kind=Shortcut] .note")).has("Skips the Thistle, and breaks her word")
  click_cards(tab, "2")
  expect clock(tab) == "374 s" and tab.texts(css(".kind")) == ["1 Act", "2 Wait"]
  expect tab.texts(css(".cost")) == ["4 s", "14 s"]
}

test "morning 1's saga has two links, and the plain one is copied" {
  tab = open_game(trail: nearly_home, address: "/?saga={nearly_home}1")
  plain = tab.texts(css("main")).join("")
  expect plain.contains("Home with 16 crumbs and 3 s to spare.")
  tab.visit("/?saga=1-{nearly_home}1")
  expect tab.texts(css("main")) == [plain]
  tab.click("Lead an ant of your own")
  click_cards(tab, "1")
  tab.click("Copy a link to this saga")
  expect (tab.copied() else "").ends_with("/?saga={nearly_home}1")
}

test "another morning's link names it, and opens the same saga" {
  tab = open_game(trail: home_by_tunnel)
  verses = tab.texts(css(".pages"))
  tab.click("Copy a link to this saga")
  expect (tab.copied() else "").ends_with("/?saga={home_by_tunnel}")
  reopen(tab, trail: "")
  tab.visit("/?saga={home_by_tunnel}")
  expect verses.size == 1 and tab.texts(css(".pages")) == verses
}

test "any other form is a bad link" {
  set_time_limit(120s)
  tab = open_game()
  whole = ["2-", "0-", "01-", "331-", "-"].map(heading => "{heading}{nearly_home}1")
  for link in whole + ["2-", "2-1"] {
    tab.visit("/?saga={link}")
    expect tab.is_visible("That link doesn't lead to a whole saga, so here is your own ant.")
    expect clock(tab) == "600 s"
  }
}

test "starting over and sending out another ant stay on the morning, in a new tab too" {
  is_finished = each(true, false)
  tab = open_game(trail: if is_finished { home_by_tunnel } else { "4-1" })
  if not is_finished { tab.click("Start over") }
  tab.click("Send out another ant")
  tab.reload()
  for opened in [tab, open_tab("/")] {
    expect clock(opened) == "600 s"
    expect chart_rows(opened) == "Nest Thistle Skull Cairn Dune Bottle Pit Locust"
  }
}

test "the game names its morning and weather, and says what that forbids until her first card" {
  set_time_limit(120s)
  tab = open_game()
  for (saved, heading, rule, deeds) in [
    (
      "",
      "Morning 1 · Fair",
      "Fair: every deed is offered.",
      "topple, borrow, promise and leave things for later",
    ),
    (
      "2-",
      "Morning 2 · Baked ground",
      "Baked ground: nothing topples.",
      "borrow, promise and leave things for later",
    ),
    (
      "3-",
      "Morning 3 · Drought",
      "Drought: nothing can be borrowed.",
      "topple, promise and leave things for later",
    ),
    (
      "4-",
      "Morning 4 · Ill will",
      "Ill will: nobody takes a promise.",
      "topple, borrow and leave things for later",
    ),
    (
      "330-",
      "Morning 330 · Crows",
      "Crows: nothing can be left for later.",
      "topple, borrow and promise",
    ),
  ] {
    reopen(tab, trail: saved)
    expect tab.texts(css("[aria-live] .weather")) == [rule]
    expect tab.has_text(css(".briefing"), "On the way out you'll {deeds}. Then")
    click_cards(tab, "1")
    expect dateline(tab) == heading and tab.count(css(".weather")) == 0
  }
}

test "a linked saga names its own morning, and not the reader's" {
  tab = open_game(trail: "2-1", address: "/?saga={home_by_tunnel}")
  expect tab.texts(css(".dateline")) == ["Morning 4 · Ill will"]
  expect not tab.screen().contains("Morning 2")
}

test "the longest dateline keeps clear of the gauges on a phone" {
  tab = open_game(trail: "327-11111111111113")
  tab.resize(320, 640)
  expect dateline(tab) == "Morning 327 · Baked ground"
  title = tab.bounding_box(css(".stage hgroup"))
  expect title.x + title.width <= tab.bounding_box(css(".gauges")).x
}
