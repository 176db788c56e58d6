// Enter is pressed on the page, and what it plays is held to the slow model.
import test_tabs { css, wait }
import ../known_trails { nearly_home }
import ../playing { click_cards, click_last_of, clock, open_game, press_key, reopen }
import ../trail
import ../wandering

with test_tabs

// What Enter should do on a road home, and how many seconds are left once it has.
fn expected(trip: Journey) -> (Text, Int) {
  offers = trip.offers()
  is_dropping = trip.steps[trip.steps.size - 1].offer.choice == :shed and trip.load > 1
  (kind, usual) = if is_dropping { ("drop", offers[offers.size - 1]) } else { ("road", offers[0]) }
  left = max(600 - trip.now - usual.seconds, 0)
  if not wandering.can_get_home(trip) { return ("a lost ant's {kind}", left) }
  if trip.after(usual) is some(next) and wandering.can_get_home(next) {
    return ("a safe {kind}", left)
  }

  ("no {kind}", 600 - trip.now)
}

// The parts of a turn that aren't controls.
const scenery: List<Text> = [
  ".picture", "h1", ".clock", ".load", ".story h2", ".verse", ".chart svg", ".forecast",
]

test "Enter plays its usual card unless another would save her, wherever the player last clicked" {
  set_time_limit(180s)
  (is_just_played, is_clicked) = each((true, false), (false, false), (true, true))
  var counts = Map<Text, Int>(), tries = 0
  tab = open_game()
  for seed in 0..600 {
    for trip in wandering.moments(u64(seed)) {
      if not trip.is_homeward() or trip.phase != :road { continue }
      (kind, left) = expected(trip)
      counts.get_or_insert(kind, 0) += 1
      if (counts.get(kind) else 0) > 2 { continue }
      tries += 1
      saved = trail.of(trip)
      reopen(tab, trail: saved[..if is_just_played { saved.size - 1 } else { saved.size }])
      if is_just_played { click_last_of(tab, saved) }
      if is_clicked { tab.click(css(scenery[tries % scenery.size])) }
      press_key(tab, "enter")
      expect clock(tab) == "{left} s"
    }
  }

  expect counts.size == 6 and tries >= scenery.size
}

test "Enter takes the road after a click on the picture or the verse, but picks no deed" {
  set_time_limit(120s)
  tab = open_game()
  for _ in 0..2 {
    tab.click(css(".picture"))
    press_key(tab, "enter")
    expect clock(tab) == "580 s"
  }

  click_cards(tab, "1")
  tab.click(css(".verse"))
  press_key(tab, "enter")
  expect clock(tab) == "554 s"
}

test "after a click on the picture, Enter drops another crumb, or holds back from a warned road" {
  set_time_limit(120s)
  (keys, before, after) =
    each(("13131313131112112", "289 s", "288 s"), ("1113131111121312", "272 s", "272 s"))
  tab = open_game()
  click_cards(tab, keys)
  expect clock(tab) == before
  tab.click(css(".picture"))
  press_key(tab, "enter")
  expect clock(tab) == after
}

test "Enter takes the first road from any part of the page that isn't a control" {
  set_time_limit(120s)
  tab = open_game()
  tab.store(:local, "almanac", "{nearly_home}1")
  for part in [".briefing", ".today", ".almanac h3", ".almanac [role=region]"] {
    reopen(tab, trail: "")
    if part.contains("region") { tab.focus(css(part)) } else { tab.click(css(part)) }
    press_key(tab, "enter")
    expect clock(tab) == "580 s"
  }
}

test "Enter is left to a button, link, field or menu that has the focus" {
  set_time_limit(120s)
  tab = open_game()
  tab.resize(390, 800)  // The almanac has a menu on a phone.
  tab.store(:local, "almanac", "{nearly_home}1")
  for control in ["Go", "Next morning", css("input"), css("select"), "Morning 1"] {
    tab.press_in(control, "enter")
    wait(3s)
    expect tab.stored(:tab, "own_trail") is some("\"\"" | "\"2-\"")
  }

  expect tab.address() == "/?saga={nearly_home}1"
}

test "Enter plays no card behind a question, nor when it answers one, nor when it's held" {
  set_time_limit(120s)
  tab = open_game(trail: "13")
  tab.click("Start over")
  tab.click(css("dialog p"))
  press_key(tab, "enter")
  expect clock(tab) == "574 s"
  tab.focus("Keep going")
  press_key(tab, "enter")
  expect clock(tab) == "574 s" and tab.count(css("dialog")) == 0
  tab.click(css(".picture"))
  tab.key_down("enter")
  wait(3s)
  click_cards(tab, "1")
  tab.click(css(".picture"))
  tab.key_repeat("enter")
  wait(3s)
  expect clock(tab) == "550 s"
}
