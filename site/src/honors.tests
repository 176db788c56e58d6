// What the browser keeps of her finished journeys: the names, and each morning's best.
import test_tabs { BrowserTab, css, wait }
import ./known_trails { caught_by_noon, eight, home_by_tunnel, nearly_home, nine, quicker, tie }
import ./playing { click_cards, click_last_of, clock, dateline, open_game, press_keys, reopen }

with test_tabs

test "a name is earned once, and is kept for the next ant" {
  tab = open_game(trail: nearly_home)
  for _ in 0..2 {
    click_cards(tab, "1")
    expect tab.is_visible("Names earned: 1 of 10")
    expect tab.texts(css(".earned strong")) == ["the Shade of Her People"]
    reopen(tab, trail: nearly_home)
  }

  // With two crumbs fewer, and the sister left behind, it's another story.
  reopen(tab, trail: "131313111212131111111122")
  click_cards(tab, "1")
  expect tab.texts(css(".earned strong")) == ["the Shade of Her People", "the Magnificent Thief"]
}

test "two tabs that finish together keep both names" {
  one = open_game(trail: nearly_home)
  other = open_game(trail: "131313111212131111111122")
  one.press("1")
  other.press("1")
  wait(3s)
  one.reload()
  for tab in [one, other] {
    expect tab.texts(css(".earned strong")) == ["the Shade of Her People", "the Magnificent Thief"]
  }
}

const says_new_best = "A new best for this morning"
const says_old_best = "The best for this morning is 9 crumbs and 49 s to spare."

fn verdict(tab: BrowserTab) -> Text { tab.texts(css(".verdict")).join("") }

// Plays a journey's last card, and returns what its saga says of the best.
fn finish_trail(tab: BrowserTab, saved: Str) -> Text {
  reopen(tab, trail: saved[..saved.size - 1])
  click_last_of(tab, saved)
  expect tab.count(css(".book")) == 1
  verdict(tab)
}

fn listed(tab: BrowserTab) -> List<Text> {
  tab.texts(css(".almanac td")).chunks(5).map(cells => cells.join(", "))
}

const quicker_row = "Morning 2, Baked ground, the Slippery, 9, 49 s"

test "only a better homecoming replaces an entry, whichever tab plays it" {
  set_time_limit(120s)
  (tab, second) = (open_game(), open_game(trail: quicker[..quicker.size - 1]))
  expect finish_trail(tab, eight) == says_new_best
  expect tab.has_text(css(".summary"), "Home with 8 crumbs and 70 s to spare.")
  expect finish_trail(tab, nine) == says_new_best
  click_cards(second, "1")
  expect verdict(second) == says_new_best and verdict(tab) == says_old_best
  expect finish_trail(tab, tie) == says_old_best and finish_trail(tab, eight) == says_old_best
  expect finish_trail(tab, caught_by_noon) == ""
  expect listed(tab) == [quicker_row] and listed(second) == [quicker_row]

  tab.click("Morning 2")
  expect tab.address() == "/?saga={quicker}" and tab.texts(css("h2")) == ["Argenta the Slippery"]
  tab.click("Lead an ant of your own")
  expect tab.texts(css(".book h2")) == ["Argenta the Sun-Taken"]
}

test "a new best is still new after a reload, but not when the same cards are played again" {
  tab = open_game()
  expect finish_trail(tab, quicker) == says_new_best
  tab.reload()
  expect verdict(tab) == says_new_best and finish_trail(tab, quicker) == says_old_best
}

test "an elegy gives its morning's best, and isn't one" {
  tab = open_game()
  expect finish_trail(tab, "{nearly_home}1") == says_new_best
  expect finish_trail(tab, caught_by_noon)
    == "The best for this morning is 16 crumbs and 3 s to spare."
}

test "two tabs that come home together keep the better, in either order" {
  set_time_limit(120s)
  tabs = [nine, quicker, "{nearly_home}1"].map(saved => open_game(trail: saved[..saved.size - 1]))
  for i in each([0, 1, 2], [2, 1, 0]) { tabs[i].press("1") }
  wait(3s)
  expect tabs.map(tab => verdict(tab)) == [says_old_best, says_new_best, says_new_best]
  for tab in tabs {
    expect listed(tab) == ["Morning 1, Fair, the Shade of Her People, 16, 3 s", quicker_row]
  }
}

test "a saga that's read from a link never counts, even if its morning is tried" {
  tab = open_game(address: "/?saga={home_by_tunnel}")
  expect tab.count(css(".verdict")) == 0
  tab.click("Try this morning")
  expect tab.is_visible("Each morning's best homecoming will be written here.")
  expect listed(tab).is_empty() and tab.stored(:local, "almanac") is none
}

test "a damaged entry is dropped, and the rest stay, in the order of their mornings" {
  tab = open_game(trail: "12-")
  lines = ["10-1212121312131221111111111", "\{\"", home_by_tunnel, "3-1", quicker]
  tab.store(:local, "almanac", lines.join("\n"))
  fourth = "Morning 4, Ill will, the Empty-Worded, 2, 184 s"
  expect listed(tab) == [quicker_row, fourth, "Morning 10, Crows, the Empty-Worded, 5, 112 s"]
  tab.click("Morning 4")
  tab.click("Lead an ant of your own")
  expect (dateline(tab), clock(tab)) == ("Morning 12 · Baked ground", "600 s")
  expect finish_trail(tab, "{nearly_home}1") == says_new_best and listed(tab).size == 4
}

test "when nothing can be saved, her saga is still sung" {
  tab = open_game(trail: nearly_home)
  tab.set_storage_full(true)
  click_cards(tab, "1")
  expect tab.texts(css(".book h2")) == ["Argenta the Shade of Her People"]
}

test "a damaged list of names starts again from none, and the almanac goes on" {
  set_time_limit(120s)
  tab = open_game()
  tab.store(:local, "names", "\{\"na")
  tab.store(:local, "almanac", home_by_tunnel)
  tab.reload()
  press_keys(tab, "1".repeat(27))
  expect tab.is_visible("Names earned: 1 of 10")
  expect tab.texts(css(".earned strong")) == ["the Empty-Worded"]
  expect tab.texts(css(".almanac a")) == ["Morning 1", "Morning 4"]
}
