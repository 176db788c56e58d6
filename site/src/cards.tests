// What the cards say on the page, and the order that they lie in.
import test_tabs { BrowserTab, css }
import ./known_trails { to_the_locust }
import ./playing { click_cards, clock, open_game, press_key, press_keys, reopen }

with test_tabs

test "a card shows its cost, and the clock loses just that much" {
  tab = open_game()
  expect clock(tab) == "600 s" and tab.texts(css(".cost")) == ["20 s"]
  click_cards(tab, "1")
  expect clock(tab) == "580 s" and tab.texts(css("h2")) == ["The Thistle"]
  expect tab.texts(css(".cost")) == ["6 s", "18 s", "24 s"]
  expect tab.texts(css(".note")) == [
    "Help if she's back up to 504 s later",
    "Help if she's back 410–499 s later",
    "No glare on any road",
    "Help if she's back 420–529 s later",
  ]
  click_cards(tab, "2")
  expect clock(tab) == "562 s"
  expect tab.texts(css(".gauges li")) == ["Thistledown: no glare on any road"]
  expect tab.is_visible("“Until the wind comes,” the old thistle said.")
}

test "the road home says what it costs, and what she'll find" {
  tab = open_game(trail: to_the_locust)
  expect clock(tab) == "394 s"
  click_cards(tab, "3")
  expect tab.texts(css(".hint")) == ["16 s of running + 4 s of glare + 13 s of load"]
  expect tab.texts(css(".note")) == ["She'll find help there", "−1 crumb"]
  click_cards(tab, "1")
  expect tab.texts(css(".cause span")) == ["88 s ago: Put a grub under the burning spot"]
  expect tab.texts(css(".omen")) == ["help"]
  click_cards(tab, "1")
  expect tab.texts(css(".load")) == ["12 crumbs"]
}

test "a shortcut names the places and the debts that it skips" {
  tab = open_game(trail: "{to_the_locust}11211")
  expect tab.texts(css(".label"))[1] == "Take the jerboa's tunnel to the Antlion's Pit"
  expect tab.texts(css("[data-kind=Shortcut] .note")) == [
    "She'll find trouble there",
    "Skips the Camel's Skull, and breaks her word",
    "Skips the Beetle's Dune, and breaks her word",
  ]
  click_cards(tab, "2")
  expect tab.texts(css("h2")) == ["The Antlion's Pit"]
}

test "a reply says what it does to her load, her word and her gifts" {
  tab = open_game(trail: "{to_the_locust}311111")
  expect tab.texts(css(".cause span")) == ["267 s ago: Borrow a sling of silk"]
  expect tab.texts(css(".omen")) == ["trouble"]
  expect tab.texts(css(".note"))
    == ["−2 crumbs", "Keeps her word", "Gives up the silk sling", "Breaks her word"]
  click_cards(tab, "1")
  expect tab.texts(css(".gauges li")) == ["13 crumbs", "Dewdrop: every road is 4 s quicker"]
  expect tab.is_visible("She pays the loan, and then she pays the fee.")
}

test "waiting lets a deed ripen, and changes the scene" {
  // With the wing she's back at the grub in 49 s, and it's done in 65.
  tab = open_game(trail: "{to_the_locust}11")
  expect tab.texts(css(".omen")) == ["trouble"]
  expect tab.texts(css("[data-kind=Wait] .cost")) == ["16 s"]
  click_cards(tab, "2")
  expect tab.texts(css(".omen")) == ["help"] and tab.is_visible("Take the roast")
}

test "a wait for help that she's too poor to take says so" {
  // With one crumb she can't pay the antlion in any season, so the wait changes none of her
  // replies.
  tab = open_game(trail: "11121113111211122122")
  expect tab.texts(css(".label")) == ["Run the rim without paying", "Crouch in what shade is left"]
  expect tab.texts(css("[data-kind=Wait] .note"))
    == ["Until this ripens", "Too few crumbs to keep her word"]
  click_cards(tab, "2")
  expect tab.texts(css(".label")) == ["Run the rim without paying"]
}

test "with the sling, a burden's card gives the weight that she'll really feel" {
  tab = open_game(trail: to_the_locust)
  expect tab.texts(css(".hint"))[2]
    == "Each crumb adds 1.5 s to a road while she has the sling, and then 3 s."
  click_cards(tab, "3")
  expect tab.has_text(css(".hint"), "13 s of load") and tab.texts(css(".load")) == ["9 crumbs"]
}

test "the blade says that it helps at the locust, and not that it carves" {
  set_time_limit(180s)
  tab = open_game()
  click_cards(tab, "11111111111")
  blade = "[data-kind=Borrow]"
  expect clock(tab) == "448 s" and tab.texts(css("{blade} .cost")) == ["6 s"]
  expect tab.texts(css("{blade} .note")).last() == "Halves her time at the locust"
  expect tab.texts(css("{blade} .hint"))
    == ["It will speed your work at the locust. He needs it when his song is over."]

  reopen(tab, trail: "")
  click_cards(tab, "1313131313111")
  expect tab.texts(css(".cost")) == ["4 s", "10 s", "18 s"]
  click_cards(tab, "2121")
  expect tab.texts(css(".gauges li")).has("Glass blade: halves her time at the locust")
  tail = tab.texts(css(".label")).find("Carve the tip off the tail") else panic("no such card")
  expect tab.texts(css(".cost"))[tail] == "16 s"

  reopen(tab, trail: "")
  click_cards(tab, "1313131313121")
  expect tab.texts(css(".cost")) == ["8 s", "20 s", "36 s"]
}

fn new_ant(morning: Int, keys: Str) -> BrowserTab {
  tab = open_game(trail: "{morning}-")
  press_keys(tab, keys)
  tab
}

// Where she is, the seconds that are left, and any load.
fn standing(tab: BrowserTab) -> Text {
  (tab.texts(css("h2")) + [clock(tab)] + tab.texts(css(".load"))).join(", ")
}

// Each card's number, label and cost, in the order that a screen reader meets them.
fn laid_out(tab: BrowserTab) -> List<Text> {
  (numbers, labels) = (tab.texts(css(".choice kbd")), tab.texts(css(".label")))
  costs = tab.texts(css(".cost"))
  List.filled_by(numbers.size, i => "{numbers[i]}. {labels[i]}, {costs[i]}")
}

test "the thistle's cards lie cheapest first, and Tab meets them so" {
  tab = new_ant(1, "1")
  expect standing(tab) == "The Thistle, 580 s"
  expect laid_out(tab) == [
    "1. Promise a lost sister you'll lead her home, 6 s",
    "2. Borrow its last seed for a parasol, 18 s",
    "3. Gnaw the thistle down across the gully, 24 s",
  ]
  for kind in ["Promise", "Borrow", "Topple"] {
    tab.press("tab")
    expect tab.is_focused(css("[data-kind={kind}]"))
  }
}

test "a card that has moved keeps its own preview" {
  tab = new_ant(3, "1")
  expect standing(tab) == "The Blue Bottle, 580 s"
  expect laid_out(tab)
    == ["1. Put a grub under the burning spot, 8 s", "2. Push the standing shard flat, 12 s"]

  // The grub is left at 28 s, and is help from 415 s after that.
  tab.hover(css(".choice:nth-child(1)"))
  expect tab.attribute(css(".preview rect.help"), "x") == "443"
}

test "a wait comes first if it's the quickest" {
  set_time_limit(120s)
  tab = new_ant(2, "12131 11111 12111")
  expect standing(tab) == "The Beetle's Dune, 373 s, 2 crumbs"
  expect laid_out(tab) == [
    "1. Crouch in what shade is left, 5 s",
    "2. Keep the drop, and hurry over, 14 s",
    "3. Dig down and give the drop back, 30 s",
  ]
  press_keys(tab, "1")
  expect standing(tab) == "The Beetle's Dune, 368 s, 2 crumbs"
}

test "a wait comes after a reply that costs the same" {
  set_time_limit(120s)
  tab = new_ant(2, "12121 21111 11111")
  expect tab.texts(css("h2")) == ["The Beetle's Dune"] and clock(tab) == "362 s"
  expect laid_out(tab) == [
    "1. Hurry by and tell her nothing, 12 s",
    "2. Tell it as you climb, 14 s",
    "3. Crouch in what shade is left, 14 s",
  ]
}

test "two replies that cost the same stay in their order" {
  set_time_limit(120s)
  tab = new_ant(1, "13131 11212 12121")
  expect standing(tab) == "The Blue Bottle, 304 s, 5 crumbs"
  expect laid_out(tab)
    == ["1. Take the roast, 10 s", "2. Leave it, and run through the blue shade, 10 s"]
}

test "a warning stays on its own card, and Enter plays neither" {
  set_time_limit(120s)
  tab = new_ant(1, "13131 11213 12131 2122")
  expect standing(tab) == "The Antlion's Pit, 87 s, 9 crumbs"
  expect laid_out(tab) == ["1. Hop over the pebble while you can, 5 s", "2. Rob his larder, 15 s"]
  expect tab.texts(css(".choice:nth-child(1) .note")).is_empty()
  expect tab.texts(css(".choice:nth-child(2) .note")).first() == "No way home after this"
  press_key(tab, "enter")
  expect clock(tab) == "87 s"
}

test "between places the road is first, though it costs most, and Enter takes it" {
  set_time_limit(120s)
  tab = new_ant(3, "12121 11113 11121 1")
  expect standing(tab) == "The Beetle's Dune, 297 s, 5 crumbs"
  expect laid_out(tab) == [
    "1. Run to the Lizard's Cairn, 40 s",
    "2. Take the spider's dragline to the Camel's Skull, 38 s",
    "3. Take the slip face to the Camel's Skull, 38 s",
    "4. Drop a crumb, 1 s",
  ]
  press_key(tab, "enter")
  expect clock(tab) == "257 s"
}

// This is README.md's first journey.
test "key 1 at every turn takes the quickest card at each place, and gets her home" {
  set_time_limit(120s)
  tab = new_ant(1, "1".repeat(13))
  expect standing(tab) == "The Fallen Locust, 420 s"
  expect tab.texts(css(".cost")) == ["4 s", "10 s", "18 s"]
  press_keys(tab, "1".repeat(14))
  expect tab.texts(css(".book h2")) == ["Argenta the Empty-Worded"]
  expect tab.texts(css(".summary"))
    == ["Home with 2 crumbs and 134 s to spare. She kept her word 2 of 6 times."]
  expect tab.stored(:local, "trail") == "\"131213121212111112121212111\""
  expect tab.texts(css(".there .rubric"))
    == ["Promise", "Promise", "Promise", "Promise", "Promise", "Borrow"]
}
