// The order of the cards on the page.
import test_tabs { BrowserTab, css }
import ./playing { clock, open_game, press_key, press_keys }

with test_tabs

fn new_ant(morning: Int, keys: Str) -> BrowserTab {
  tab = open_game(trail: "{morning}-")
  press_keys(tab, keys)
  tab
}

// Where she is, the seconds that are left, and any load.
fn standing(tab: BrowserTab) -> Text {
  (tab.texts(css("h2")) + [clock(tab)] + tab.texts(css(".load"))).join(", ")
}

// Each card's number, label and cost, in the order that a screen reader meets them.
fn laid_out(tab: BrowserTab) -> List<Text> {
  (numbers, labels) = (tab.texts(css(".choice kbd")), tab.texts(css(".label")))
  costs = tab.texts(css(".cost"))
  List.filled_by(numbers.size, i => "{numbers[i]}. {labels[i]}, {costs[i]}")
}

test "the thistle's cards lie cheapest first, and Tab meets them so" {
  tab = new_ant(1, "1")
  expect standing(tab) == "The Thistle, 580 s"
  expect laid_out(tab) == [
    "1. Promise a lost sister you'll lead her home, 6 s",
    "2. Borrow its last seed for a parasol, 18 s",
    "3. Gnaw the thistle down across the gully, 24 s",
  ]
  for kind in ["Promise", "Borrow", "Topple"] {
    tab.press("tab")
    expect tab.is_focused(css("[data-kind={kind}]"))
  }
}

test "a card that has moved keeps its own preview" {
  tab = new_ant(3, "1")
  expect standing(tab) == "The Blue Bottle, 580 s"
  expect laid_out(tab)
    == ["1. Put a grub under the burning spot, 8 s", "2. Push the standing shard flat, 12 s"]

  // The grub is left at 28 s, and is help from 415 s after that.
  tab.hover(css(".choice:nth-child(1)"))
  expect tab.attribute(css(".preview rect.help"), "x") == "443"
}

test "a wait comes first if it's the quickest" {
  set_time_limit(120s)
  tab = new_ant(2, "12131 11111 12111")
  expect standing(tab) == "The Beetle's Dune, 373 s, 2 crumbs"
  expect laid_out(tab) == [
    "1. Crouch in what shade is left, 5 s",
    "2. Keep the drop, and hurry over, 14 s",
    "3. Dig down and give the drop back, 30 s",
  ]
  press_keys(tab, "1")
  expect standing(tab) == "The Beetle's Dune, 368 s, 2 crumbs"
}

test "a wait comes after a reply that costs the same" {
  set_time_limit(120s)
  tab = new_ant(2, "12121 21111 11111")
  expect tab.texts(css("h2")) == ["The Beetle's Dune"] and clock(tab) == "362 s"
  expect laid_out(tab) == [
    "1. Hurry by and tell her nothing, 12 s",
    "2. Tell it as you climb, 14 s",
    "3. Crouch in what shade is left, 14 s",
  ]
}

test "two replies that cost the same stay in their order" {
  set_time_limit(120s)
  tab = new_ant(1, "13131 11212 12121")
  expect standing(tab) == "The Blue Bottle, 304 s, 5 crumbs"
  expect laid_out(tab)
    == ["1. Take the roast, 10 s", "2. Leave it, and run through the blue shade, 10 s"]
}

test "a warning stays on its own card, and Enter plays neither" {
  set_time_limit(120s)
  tab = new_ant(1, "13131 11213 12131 2122")
  expect standing(tab) == "The Antlion's Pit, 87 s, 9 crumbs"
  expect laid_out(tab) == ["1. Hop over the pebble while you can, 5 s", "2. Rob his larder, 15 s"]
  expect tab.texts(css(".choice:nth-child(1) .note")).is_empty()
  expect tab.texts(css(".choice:nth-child(2) .note")).first() == "No way home after this"
  press_key(tab, "enter")
  expect clock(tab) == "87 s"
}

test "between places the road is first, though it costs most, and Enter takes it" {
  set_time_limit(120s)
  tab = new_ant(3, "12121 11113 11121 1")
  expect standing(tab) == "The Beetle's Dune, 297 s, 5 crumbs"
  expect laid_out(tab) == [
    "1. Run to the Lizard's Cairn, 40 s",
    "2. Take the spider's dragline to the Camel's Skull, 38 s",
    "3. Take the slip face to the Camel's Skull, 38 s",
    "4. Drop a crumb, 1 s",
  ]
  press_key(tab, "enter")
  expect clock(tab) == "257 s"
}

test "key 1 at every turn takes the quickest card at each place, and gets her home" {
  set_time_limit(120s)
  tab = new_ant(1, "1".repeat(13))
  expect standing(tab) == "The Fallen Locust, 420 s"
  expect tab.texts(css(".cost")) == ["4 s", "10 s", "18 s"]
  press_keys(tab, "1".repeat(14))
  expect tab.texts(css(".book h2")) == ["Argenta the Empty-Worded"]
  expect tab.has_text(css(".summary"), "Home with 2 crumbs and 134 s to spare.")
  expect tab.texts(css(".there .rubric"))
    == ["Promise", "Promise", "Promise", "Promise", "Promise", "Borrow"]
}
