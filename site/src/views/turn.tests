// The page is held to its own word: what it shows before a choice, against what it shows after.
import random
import test_tabs { BrowserTab, css, wait }
import ../playing { click_cards, clock, open_game, press_key, press_keys }

with test_tabs

fn text(tab: BrowserTab, selector: Str) -> Text { tab.texts(css(selector)).join(" / ") }

fn leading_number(words: Str) -> Int { words.cut(' ').0.to_int() else panic("no number") }

fn figure(tab: BrowserTab, selector: Str, name: Str) -> Int {
  leading_number(tab.attribute(css(selector), name) else panic("no such attribute"))
}

// The omens of the chart's bands that lie under the end of her thread.
fn bands_under_her(tab: BrowserTab) -> List<Text> {
  (x, y) = (figure(tab, ".actual circle", "cx"), figure(tab, ".actual circle", "cy"))
  var found = List<Text>()
  for omen in ["help", "trouble"] {
    row = "rect.{omen}[y='{y - 10}']"
    for nth in 1..=tab.count(css(".actual rect")) {
      band = ".actual {row}:nth-of-type({nth})"
      if tab.count(css(band)) == 0 { continue }
      from = figure(tab, band, "x")
      if from <= x < from + figure(tab, band, "width") { found.push(omen) }
    }
  }

  found
}

test "the card, the chart and the scene all turn on the very second" {
  set_time_limit(120s)

  // Each of these topples the pane, which is help from 55 to 89 s later, and is one road from it.
  (saved, age, omen) = each(
    ("12121312121111", 54, "trouble"),
    ("131213111211112", 55, "help"),
    ("121311111211132", 89, "help"),
    ("13111212111113222222", 90, "trouble"),
  )
  tab = open_game(trail: saved)
  expect text(tab, "[data-kind=Road] .note") == "She'll find {omen} there"
  click_cards(tab, "1")
  expect leading_number(text(tab, ".cause span")) == age
  expect text(tab, ".omen") == omen and bands_under_her(tab) == [omen]
}

test "a road that ends on the stroke of noon has no warning, and brings her home" {
  tab = open_game(trail: "1311121312131211111212212213222")
  expect clock(tab) == "40 s" and text(tab, "[data-kind=Road] .cost") == "40 s"
  expect text(tab, "[data-kind=Road] .note") == "" and tab.count(css(".too-far")) == 0
  click_cards(tab, "1")
  expect tab.has_text(css(".summary"), " and 0 s to spare.")
}

test "a road that ends a second later has a warning, and noon catches her" {
  tab = open_game(trail: "13131311111313212123122222112222")
  expect clock(tab) == "29 s" and text(tab, "[data-kind=Road] .cost") == "30 s"
  expect text(tab, "[data-kind=Road] .note") == "Noon will catch her"
    and tab.count(css(".too-far")) == 1
  click_cards(tab, "1")
  expect text(tab, ".book h2") == "Argenta the Sun-Taken"
}

// Each card's notes, in the order of the cards.
fn notes_by_card(tab: BrowserTab) -> List<Text> {
  List.filled_by(tab.count(css(".choice")), i => text(tab, ".choice:nth-child({i + 1}) .note"))
}

fn has_warning(notes: Text) -> Bool {
  notes.starts_with("No way home after this") or notes == "Noon will catch her"
}

// Plays a card, and checks the clock, her load and the chart against what the card said.
fn play_as_promised(tab: BrowserTab, number: Int) {
  card = ".choice:nth-child({number})"
  notes = tab.texts(css("{card} .note"))
  expect tab.is_visible("No way home is left") == notes_by_card(tab).all(has_warning)
  left = leading_number(clock(tab)) - leading_number(text(tab, "{card} .cost"))
  gains = notes.filter_map(note => note.replace("−", "-").cut_text(" crumb").0.to_int())
  load = tab.texts(css(".load")).sum(words => leading_number(words)) + gains.sum()

  click_cards(tab, "{number}")
  expect clock(tab) == "{max(left, 0)} s"
  expect tab.texts(css(".load")).sum(words => leading_number(words)) == load
  expect notes.has("Noon will catch her") == tab.is_visible("Argenta the Sun-Taken")
  expect notes.has("No way home after this") == tab.is_visible("No way home is left")
  omen = tab.texts(css(".omen")).first() else return
  expect notes.has("She'll find {omen} there")
    or (notes == ["Until this ripens"] and omen == "help")

  // The chart ends at noon, so that second has no band.
  expect left == 0 or bands_under_her(tab) == [omen]
}

// What the page showed of a place on the way home.
data Seen { omen: Text, age: Int, verse: Text }

test "a journey goes as its cards said, and its saga sings what the page showed" {
  set_time_limit(360s)
  (seed, morning) = each((1, 1), (2, 1), (3, 1), (4, 1), (5, 2), (6, 3), (7, 4), (8, 10))
  var rng = random.new(u64(seed))
  var outward = Map<Text, Text>(), homeward = Map<Text, Seen>()
  tab = open_game(trail: "{morning}-")
  while tab.count(css(".choice")) > 0 {
    (place, verse, omen) = (text(tab, "h2"), text(tab, ".story .verse span"), text(tab, ".omen"))
    cause = text(tab, ".cause span")
    number = 1 + rng.below(tab.count(css(".choice")))
    kind = tab.attribute(css(".choice:nth-child({number})"), "data-kind")
    play_as_promised(tab, number)
    if kind is some("Road" | "Shortcut" | "Lighten" | "Wait") { continue }

    // If noon has caught her, there's no story to add.
    sung = ([verse] + tab.texts(css(".story .verse span"))).join(" / ")
    if omen.is_empty() {
      outward[place] = sung
    } else {
      homeward[place] = Seen { omen, age: leading_number(cause), verse: sung }
    }
  }

  expect outward.get("The Fallen Locust") == text(tab, ".turning .verse span")
  for stop in 1..=6 {
    spread = ".spread:nth-of-type({stop + 1})"
    place = text(tab, "{spread} h3")
    expect outward.get(place) == text(tab, "{spread} .there .verse span")
    expect tab.attribute(css("{spread} .back .rubric"), "data-omen") == homeward.get(place)?.omen
    if homeward.get(place) is some(seen) {
      expect text(tab, "{spread} .back .verse span") == seen.verse
      expect text(tab, "{spread} .gutter b") == "{seen.age} s"
    } else {
      expect text(tab, "{spread} .gutter b") == "never"
    }
  }
}

test "a road to help says first that it leaves no way home" {
  tab = open_game(trail: "111111121313131221")
  expect clock(tab) == "173 s" and text(tab, ".load") == "11 crumbs"
  expect tab.texts(css(".cost")) == ["60 s", "1 s"]
  expect notes_by_card(tab) == ["No way home after this / She'll find help there", "−1 crumb"]
}

// The costs of the cards whose first note is this one.
fn costs_headed(tab: BrowserTab, note: Str) -> List<Text> {
  var found = List<Text>()
  for i, cost in tab.texts(css(".cost")) {
    if text(tab, ".choice:nth-child({i + 1}) .bad-note:first-child") == note { found.push(cost) }
  }

  found
}

test "a card of any kind says in red that it leaves no way home, and the others don't" {
  set_time_limit(120s)
  (saved, left, costs, warned) = each(
    ("1313111213111312", "270 s", "52 s, 50 s, 1 s", "52 s"),      // A road, beside a shortcut.
    ("131111131211131", "288 s", "6 s, 26 s", "26 s"),             // A reply.
    ("131112131311131112221111", "124 s", "37 s, 1 s", "1 s"),     // A drop.
    ("1111121312131311111212", "55 s", "55 s, 1 s", "55 s, 1 s"),  // A road to the pit at noon.
    ("131113131212121111111121", "73 s", "73 s, 1 s", ""),         // A road to the nest at noon.
  )
  tab = open_game(trail: saved)
  expect clock(tab) == left and tab.texts(css(".cost")).join(", ") == costs
  expect costs_headed(tab, "No way home after this").join(", ") == warned
  expect costs_headed(tab, "Noon will catch her").is_empty()
}

test "once no card leaves a way home, the turn says so, once, where a screen reader hears it" {
  tab = open_game(trail: "131111131211131")
  expect tab.texts(css(".label"))
    == ["Ride a crumb across the griddle", "Pick a way round through the splinters"]
  expect notes_by_card(tab) == ["−1 crumb", "No way home after this"]
  expect not tab.screen().contains("No way home is left")
  press_key(tab, "2")
  expect clock(tab) == "262 s" and tab.texts(css(".kind")) == ["1 Road", "2 Lighten"]
  expect costs_headed(tab, "No way home after this") == tab.texts(css(".cost"))
  expect tab.screen().split_text("No way home is left").list().size == 2
  expect text(tab, "[aria-live=polite] .lost") == "No way home is left"
}

test "the warnings fit a phone" {
  tab = open_game(trail: "1311111312111312")
  tab.resize(320, 640)
  expect tab.is_visible("No way home is left") and not tab.overflows_horizontally(css("html"))
  expect not tab.overflows_horizontally(css(".choice:nth-child(1)"))
}

test "a card that lifts stays under a pointer that rests on its bottom edge" {
  tab = open_game(trail: "1")
  tab.resize(1280, 800)
  card = css(".choice:nth-child(1)")
  wait(2s)
  box = tab.bounding_box(card)
  for inside in [0.2, 0.6, 1.0, 1.5] {
    tab.hover(css("h2"))
    wait(1s)
    tab.point_at(card, box.width / 2.0, box.height - inside)
    wait(3s)
    expect tab.bounding_box(card).y == box.y - 2.0 and tab.count(css(".preview")) == 1
  }
}

test "the line over the place's name says how far she has come" {
  set_time_limit(120s)
  tab = open_game()
  for (keys, line) in [
    ("", "Ten minutes to noon"),
    ("1", "The way out · place 1 of 6"),
    ("11111 11111 11", "The turning"),
    ("11", "The way home · place 6 of 6"),
  ] {
    press_keys(tab, keys)
    expect text(tab, ".story .eyebrow") == line
  }
}
