import ../trail
import ../wandering
import ./calendar { Morning }
import ./desert { Burden, Deed, Desert, Reply, Scene }
import ./replaying
import ./toy { toy_deed, toy_desert }

test "the search agrees with playing out every run of choices" (seed: u64, morning: Morning) {
  set_time_limit(120s)
  for trip in wandering.moments(seed, morning: morning) {
    expect is_left(trip) == wandering.can_get_home(trip)
  }
}

// Which of the turn's choices leave a way home.
fn ways(trip: Journey) -> List<Bool> { trip.offers().map(offer => is_left_after(trip, offer)) }

fn ways_on_trail(saved: Str) -> List<Bool> { ways(trail.follow(saved) else panic("not a trail")) }

test ways_on_trail {
  "111111121313131221"       => [false, true]        // She has to drop crumbs first.
  "131112131311131112221111" => [true, false]        // She has to keep them.
  "1313111213111312"         => [false, true, true]  // The shortcut will do, and the road won't.
  "1111121312131311111212"   => [false, false]       // The pit at noon isn't home.
  "131113131212121111111121" => [true, true]         // The nest at noon is.
}

test "waiting may be the only way home" {
  var deed = toy_deed(:leave)
  deed.early.replies = [Reply { ..deed.late.replies[0], seconds: 600 }]
  var desert = toy_desert()
  desert.places[2].deeds = [deed]
  expect replaying.replay(desert, [0, 0, 0, 0, 0, 0, 0, 0, 0]).map(ways) == [false, true]
}

test "in another desert, a deed on the way out may leave no way home" {
  var desert = toy_desert()
  desert.places[0].deeds = [toy_deed(:leave), Deed { ..toy_deed(:topple), seconds: 500 }]
  expect replaying.replay(desert, [0]).map(ways) == [true, false]
}

test "it agrees at the turn where the search is longest" {
  set_time_limit(120s)
  trip = trail.follow("1313111312131312") else panic("not a trail")
  expect is_left(trip) == wandering.can_get_home(trip)
}
