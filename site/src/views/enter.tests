// Enter is pressed on the page, and what it plays is held to the slow model.
import test_tabs { wait }
import ../playing { clock, open_game, play_last_of, reopen }
import ../trail
import ../wandering

with test_tabs

// What Enter should do on a road home, and how many seconds are left once it has.
fn expected(trip: Journey) -> (Text, Int) {
  offers = trip.offers()
  is_dropping = trip.steps[trip.steps.size - 1].offer.choice == :shed and trip.load > 1
  (kind, usual) = if is_dropping { ("drop", offers[offers.size - 1]) } else { ("road", offers[0]) }
  left = max(600 - trip.now - usual.seconds, 0)
  if not wandering.can_get_home(trip) { return ("a lost ant's {kind}", left) }
  if trip.after(usual) is some(next) and wandering.can_get_home(next) {
    return ("a safe {kind}", left)
  }

  ("no {kind}", 600 - trip.now)
}

test "Enter plays its usual card unless another would save her, after a choice or a reload" {
  set_time_limit(180s)
  is_just_played = each(true, false)
  var counts = Map<Text, Int>()
  tab = open_game()
  for seed in 0..600 {
    for trip in wandering.moments(u64(seed)) {
      if not trip.is_homeward() or trip.phase != :road { continue }
      (kind, left) = expected(trip)
      counts.get_or_insert(kind, 0) += 1
      if (counts.get(kind) else 0) > 2 { continue }
      cards = trail.of(trip)
      saved = if is_just_played { cards.size - 1 } else { cards.size }
      reopen(tab, cards[..saved])
      if is_just_played { play_last_of(tab, cards) }
      tab.press("enter")
      wait(3s)
      expect clock(tab) == "{left} s"
    }
  }

  expect counts.size == 6
}
