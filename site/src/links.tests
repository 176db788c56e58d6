// Copying a link to a saga, and opening one. "Try this morning" is in questions.tests.
import test_tabs { css }
import ./known_trails { home_by_tunnel, nearly_home }
import ./playing { click_cards, clock, open_game, press_key, reopen }

with test_tabs

test "the copied link names the whole journey" {
  tab = open_game(trail: "{nearly_home}1")
  tab.click("Copy a link to this saga")
  expect tab.is_visible("The link is copied.")
  expect (tab.copied() else "").ends_with("/?saga={nearly_home}1")
}

test "morning 1's saga has two links, and the plain one is copied" {
  tab = open_game(trail: nearly_home, address: "/?saga={nearly_home}1")
  plain = tab.texts(css("main")).join("")
  expect plain.contains("Home with 16 crumbs and 3 s to spare.")
  tab.visit("/?saga=1-{nearly_home}1")
  expect tab.texts(css("main")) == [plain]
  tab.click("Lead an ant of your own")
  click_cards(tab, "1")
  tab.click("Copy a link to this saga")
  expect (tab.copied() else "").ends_with("/?saga={nearly_home}1")
}

test "another morning's link names it, and opens the same saga" {
  tab = open_game(trail: home_by_tunnel)
  verses = tab.texts(css(".pages"))
  tab.click("Copy a link to this saga")
  expect (tab.copied() else "").ends_with("/?saga={home_by_tunnel}")
  reopen(tab, trail: "")
  tab.visit("/?saga={home_by_tunnel}")
  expect verses.size == 1 and tab.texts(css(".pages")) == verses
}

test "a linked saga names its own morning, and not the reader's" {
  tab = open_game(trail: "2-1", address: "/?saga={home_by_tunnel}")
  expect tab.texts(css(".dateline")) == ["Morning 4 · Ill will"]
  expect not tab.screen().contains("Morning 2")
}

test "a friend's saga can be read without losing one's own journey" {
  tab = open_game(trail: "13", address: "/?saga={nearly_home}1")
  expect tab.texts(css("h2")) == ["Argenta the Shade of Her People"]
  press_key(tab, "1")
  tab.click("Lead an ant of your own")
  expect clock(tab) == "574 s" and tab.stored(:local, "names") is none
}

test "a link that's been cut short says so" {
  tab = open_game(address: "/?saga=1313")
  expect tab.is_visible("That link doesn't lead to a whole saga, so here is your own ant.")
  expect clock(tab) == "600 s"
}

test "any other form is a bad link" {
  set_time_limit(120s)
  tab = open_game()
  whole = ["2-", "0-", "01-", "331-", "-"].map(heading => "{heading}{nearly_home}1")
  for link in whole + ["2-", "2-1"] {
    tab.visit("/?saga={link}")
    expect tab.is_visible("That link doesn't lead to a whole saga, so here is your own ant.")
    expect clock(tab) == "600 s"
  }
}
