import test_tabs { css, role, wait }
import ../known_trails { nearly_home }
import ../playing { click_cards, clock, open_game, press_key, reopen }

with test_tabs

test "a name is earned once, and is kept for the next ant" {
  tab = open_game(trail: nearly_home)
  for _ in 0..2 {
    click_cards(tab, "1")
    expect tab.is_visible("Names earned: 1 of 10")
    expect tab.texts(css(".earned strong")) == ["the Shade of Her People"]
    reopen(tab, trail: nearly_home)
  }

  // With two crumbs fewer, and the sister left behind, it's another story.
  reopen(tab, trail: "131313111212131111111122")
  click_cards(tab, "1")
  expect tab.texts(css(".earned strong")) == ["the Shade of Her People", "the Magnificent Thief"]
}

test "the copied link names the whole journey" {
  tab = open_game(trail: "{nearly_home}1")
  tab.click("Copy a link to this saga")
  expect tab.is_visible("The link is copied.")
  expect (tab.copied() else "").ends_with("/?saga={nearly_home}1")
}

test "a friend's saga can be read without losing one's own journey" {
  tab = open_game(trail: "13", address: "/?saga={nearly_home}1")
  expect tab.texts(css("h2")) == ["Argenta the Shade of Her People"]
  press_key(tab, "1")
  tab.click("Lead an ant of your own")
  expect clock(tab) == "574 s" and tab.stored(:local, "names") is none
}

test "a link that's been cut short says so" {
  tab = open_game(address: "/?saga=1313")
  expect tab.is_visible("That link doesn't lead to a whole saga, so here is your own ant.")
  expect clock(tab) == "600 s"
}

test "two tabs that finish together keep both names" {
  one = open_game(trail: nearly_home)
  other = open_game(trail: "131313111212131111111122")
  one.press("1")
  other.press("1")
  wait(3s)
  one.reload()
  for tab in [one, other] {
    expect tab.texts(css(".earned strong")) == ["the Shade of Her People", "the Magnificent Thief"]
  }
}

type NoClipboard {}

NoClipboard is Copier {
  fn put(self, _text: Str) -> Copier.put { :refused }
}

test "if the browser won't copy the link, the keyboard can reach it" with Copier = NoClipboard {} {
  tab = open_game(trail: "{nearly_home}1")
  tab.press_in("Copy a link to this saga", "enter")
  expect tab.has_text(role(:status), "This browser wouldn't copy it.")
  tab.press("tab")
  expect tab.count(css("input:focus")) == 1
  expect tab.value(css("input:focus")).ends_with("/?saga={nearly_home}1")
}
