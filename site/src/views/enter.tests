// What Enter plays on the page: in chosen examples, and then against a slow model.
import test_tabs { BrowserTab, css, wait }
import ../known_trails { nearly_home, to_the_locust }
import ../playing { click_cards, click_last_of, clock, open_game, press_key, press_keys, reopen }
import ../trail
import ../wandering

with test_tabs

test "Enter takes the road, and does nothing where there's a deed to choose" {
  tab = open_game(trail: "13")
  for _ in 0..2 {
    press_key(tab, "enter")
    expect clock(tab) == "554 s"
  }
}

test "Enter goes on dropping crumbs, and doesn't set her running" {
  tab = open_game(trail: "{to_the_locust}3")
  tab.press_in(css("[data-kind=Lighten]"), "enter")
  wait(2s)
  tab.press("enter")
  wait(2s)
  expect tab.texts(css(".load")) == ["7 crumbs"] and clock(tab) == "356 s"
}

// She's one road from home, with 46 s left and 8 crumbs. It takes 53 s, or 41 s with four crumbs.
const overladen = "1113111211111311122211"

// Opens the game on a trail whose last choice has just been played, or else was saved.
fn open_turn(saved: Str, is_just_played: Bool) -> BrowserTab {
  if not is_just_played { return open_game(trail: saved) }
  tab = open_game(trail: saved[..saved.size - 1])
  click_last_of(tab, saved)
  tab
}

test "Enter doesn't run her into noon when dropping crumbs would get her home" {
  set_time_limit(120s)
  tab = open_turn(overladen, each(true, false))
  expect tab.texts(css(".cost")) == ["53 s", "1 s"] and tab.texts(css(".load")) == ["8 crumbs"]
  expect tab.texts(css("[data-kind=Road] .note")) == ["Noon will catch her"]
  press_key(tab, "enter")
  expect clock(tab) == "46 s"
  press_keys(tab, "2222")
  expect clock(tab) == "42 s" and tab.texts(css("[data-kind=Road] .cost")) == ["41 s"]
  expect tab.count(css("[data-kind=Road] .note")) == 0
  press_keys(tab, "1")
  expect tab.has_text(css(".summary"), "Home with 4 crumbs and 1 s to spare.")
}

test "a click, its number, or Tab and Enter still plays the card that Enter won't" {
  set_time_limit(120s)
  tab = open_turn(overladen, each(true, false))
  match each("click", "number", "tab") {
    "click" => click_cards(tab, "1")
    "number" => for key in ["enter", "1"] { press_key(tab, key) }
    else => for key in ["enter", "tab", "enter"] { press_key(tab, key) }
  }

  expect tab.texts(css(".book h2")) == ["Argenta the Sun-Taken"]
}

test "Enter is held back only from a warned card, and only if another has no warning" {
  set_time_limit(120s)
  (saved, left) = each(
    ("111111121313131221", "173 s"),       // The road is warned, and the drop isn't.
    ("131112131311131112221111", "87 s"),  // The drop is, and the road isn't.
    ("1111121312131311111212", "0 s"),     // Both are.
  )
  tab = open_game(trail: saved)
  press_key(tab, "enter")
  expect clock(tab) == left and tab.count(css(".book")) == 0
}

test "Enter brings her home on the stroke of noon" {
  tab = open_game(trail: "131113131212121111111121")
  press_key(tab, "enter")
  expect tab.has_text(css(".summary"), "Home with 15 crumbs and 0 s to spare.")
}

test "Enter doesn't lose a journey that a tab has just taken up from another" {
  // The journey that was saved when the link was opened has as many steps, and a safe road.
  tab = open_game(trail: "1311121312131211111212", address: "/?saga={nearly_home}1")
  tab.store(:local, "trail", "\"{overladen}\"")
  tab.click("Lead an ant of your own")
  wait(1s)
  press_key(tab, "enter")
  expect clock(tab) == "46 s"
}

// What Enter should do on a road home, and how many seconds are left once it has.
fn expected(trip: Journey) -> (Text, Int) {
  offers = trip.offers()
  is_dropping = trip.steps[trip.steps.size - 1].offer.choice == :shed and trip.load > 1
  (kind, usual) = if is_dropping { ("drop", offers[offers.size - 1]) } else { ("road", offers[0]) }
  left = max(600 - trip.now - usual.seconds, 0)
  if not wandering.can_get_home(trip) { return ("a lost ant's {kind}", left) }
  if trip.after(usual) is some(next) and wandering.can_get_home(next) {
    return ("a safe {kind}", left)
  }

  ("no {kind}", 600 - trip.now)
}

// The parts of a turn that aren't controls.
const scenery: List<Text> = [
  ".picture", "h1", ".clock", ".load", ".story h2", ".verse", ".chart svg", ".forecast",
]

test "Enter plays its usual card unless another would save her, wherever the player last clicked" {
  set_time_limit(180s)
  (is_just_played, is_clicked) = each((true, false), (false, false), (true, true))
  var counts = Map<Text, Int>(), tries = 0
  tab = open_game()
  for seed in 0..600 {
    for trip in wandering.moments(u64(seed)) {
      if not trip.is_homeward() or trip.phase != :road { continue }
      (kind, left) = expected(trip)
      counts.get_or_insert(kind, 0) += 1
      if (counts.get(kind) else 0) > 2 { continue }
      tries += 1
      saved = trail.of(trip)
      reopen(tab, trail: saved[..if is_just_played { saved.size - 1 } else { saved.size }])
      if is_just_played { click_last_of(tab, saved) }
      if is_clicked { tab.click(css(scenery[tries % scenery.size])) }
      press_key(tab, "enter")
      expect clock(tab) == "{left} s"
    }
  }

  expect counts.size == 6 and tries >= scenery.size
}

test "Enter takes the road after a click on the picture or the verse, but picks no deed" {
  set_time_limit(120s)
  tab = open_game()
  for _ in 0..2 {
    tab.click(css(".picture"))
    press_key(tab, "enter")
    expect clock(tab) == "580 s"
  }

  click_cards(tab, "1")
  tab.click(css(".verse"))
  press_key(tab, "enter")
  expect clock(tab) == "554 s"
}

test "after a click on the picture, Enter drops another crumb, or holds back from a warned road" {
  set_time_limit(120s)
  (keys, before, after) =
    each(("13131313131112112", "289 s", "288 s"), ("1113131111121312", "272 s", "272 s"))
  tab = open_game()
  click_cards(tab, keys)
  expect clock(tab) == before
  tab.click(css(".picture"))
  press_key(tab, "enter")
  expect clock(tab) == after
}

test "Enter takes the first road from any part of the page that isn't a control" {
  set_time_limit(120s)
  tab = open_game()
  tab.store(:local, "almanac", "{nearly_home}1")
  for part in [".briefing", ".today", ".almanac h3", ".almanac [role=region]"] {
    reopen(tab, trail: "")
    if part.contains("region") { tab.focus(css(part)) } else { tab.click(css(part)) }
    press_key(tab, "enter")
    expect clock(tab) == "580 s"
  }
}

test "Enter is left to a button, link, field or menu that has the focus" {
  set_time_limit(120s)
  tab = open_game()
  tab.resize(390, 800)  // The almanac has a menu on a phone.
  tab.store(:local, "almanac", "{nearly_home}1")
  for control in ["Go", "Next morning", css("input"), css("select"), "Morning 1"] {
    tab.press_in(control, "enter")
    wait(3s)
    expect tab.stored(:tab, "own_trail") is some("\"\"" | "\"2-\"")
  }

  expect tab.address() == "/?saga={nearly_home}1"
}

test "Enter plays no card behind a question, nor when it answers one, nor when it's held" {
  set_time_limit(120s)
  tab = open_game(trail: "13")
  tab.click("Start over")
  tab.click(css("dialog p"))
  press_key(tab, "enter")
  expect clock(tab) == "574 s"
  tab.focus("Keep going")
  press_key(tab, "enter")
  expect clock(tab) == "574 s" and tab.count(css("dialog")) == 0
  tab.click(css(".picture"))
  tab.key_down("enter")
  wait(3s)
  click_cards(tab, "1")
  tab.click(css(".picture"))
  tab.key_repeat("enter")
  wait(3s)
  expect clock(tab) == "550 s"
}

// Stet drops a held Enter's clicks too, so it takes test/held_enter.py to see `hear` do its part.
test "a held Enter doesn't play a card whose cost is unread" {
  set_time_limit(120s)
  tab = open_game()
  tab.key_down("enter")
  wait(3s)
  expect tab.texts(css("h2")) == ["The Thistle"]
  press_keys(tab, "3")
  expect clock(tab) == "556 s" and tab.is_focused(css("[data-kind=Road]"))
  for _ in 0..3 {
    tab.key_repeat("enter")
    wait(3s)
    expect clock(tab) == "556 s"
  }

  tab.key_up("enter")
  press_key(tab, "enter")
  expect clock(tab) == "536 s"
}
