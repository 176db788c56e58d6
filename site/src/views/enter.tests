// Enter is pressed on the page, and what it plays is held to the slow model.
import test_tabs { BrowserTab, css, wait }
import ../playing { clock, open_game, play, play_last_of, reopen }
import ../trail
import ../wandering

with test_tabs

// What Enter should do on a road home, and how many seconds are left once it has.
fn expected(trip: Journey) -> (Text, Int) {
  offers = trip.offers()
  is_dropping = trip.steps[trip.steps.size - 1].offer.choice == :shed and trip.load > 1
  (kind, usual) = if is_dropping { ("drop", offers[offers.size - 1]) } else { ("road", offers[0]) }
  left = max(600 - trip.now - usual.seconds, 0)
  if not wandering.can_get_home(trip) { return ("a lost ant's {kind}", left) }
  if trip.after(usual) is some(next) and wandering.can_get_home(next) {
    return ("a safe {kind}", left)
  }

  ("no {kind}", 600 - trip.now)
}

test "Enter plays its usual card unless another would save her, after a choice or a reload" {
  set_time_limit(180s)
  is_just_played = each(true, false)
  var counts = Map<Text, Int>()
  tab = open_game()
  for seed in 0..600 {
    for trip in wandering.moments(u64(seed)) {
      if not trip.is_homeward() or trip.phase != :road { continue }
      (kind, left) = expected(trip)
      counts.get_or_insert(kind, 0) += 1
      if (counts.get(kind) else 0) > 2 { continue }
      cards = trail.of(trip)
      saved = if is_just_played { cards.size - 1 } else { cards.size }
      reopen(tab, cards[..saved])
      if is_just_played { play_last_of(tab, cards) }
      tab.press("enter")
      wait(3s)
      expect clock(tab) == "{left} s"
    }
  }

  expect counts.size == 6
}

// Presses Enter, and returns the clock once she has stopped.
fn enter(tab: BrowserTab) -> Text {
  tab.press("enter")
  wait(3s)
  clock(tab)
}

test "Enter takes the road after a click on the picture or the verse, but picks no deed" {
  set_time_limit(120s)
  tab = open_game()
  for _ in 0..2 {
    tab.click(css(".picture"))
    expect enter(tab) == "580 s"
  }

  play(tab, "1")
  tab.click(css(".verse"))
  expect enter(tab) == "554 s"
}

test "after a click on the picture, Enter drops another crumb, or holds back from a warned road" {
  set_time_limit(120s)
  (keys, before, after) =
    each(("13131313131112112", "289 s", "288 s"), ("1113131111121312", "272 s", "272 s"))
  tab = open_game()
  play(tab, keys)
  expect clock(tab) == before
  tab.click(css(".picture"))
  expect enter(tab) == after
}
