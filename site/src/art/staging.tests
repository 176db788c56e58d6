import ../rules/replaying
import ../rules/toy { played, toy_desert }

fn shot_of(picks: [Int], progress: F64) -> Shot {
  shot(played(picks[..picks.size - 1]), played(picks), progress)
}

test "the camera, the clock and the ant cross a road together" {
  halfway = shot_of([0], 0.5)
  expect (halfway.camera, halfway.seconds, halfway.ant.x) == (550.0, 7.0, 520.0)
}

test "each place is drawn in the season that she met it in" {
  // The last of the three was 44 s old when she met it, and has ripened since.
  home = shot_of([0, 0, 0, 0, 0, 0, 0, 0, 0, 0, 0, 1, 0, 0, 0], 1.0)
  expect home.looks.map(look => look.occasion)
    == [:returning(:ripe), :returning(:ripe), :returning(:early)]
  expect home.looks.map(look => look.is_gathered) == [true, false, false]
  expect (home.ant.facing, home.ant.load) == (-1.0, 5)
}

test "on the way out, a deed is drawn as just done until it ripens" {
  // She leaves marks at 24 and 48 s, and is at the third place at 62 s.
  var desert = toy_desert()
  desert.places[0].deeds[0].ripens = 30
  trip = replaying.replay(desert, [0, 0, 0, 0, 0]) else panic("a pick isn't offered")
  expect shot(trip, trip, 1.0).looks[..2].map(look => look.occasion)
    == [:returning(:ripe), :just_done]
}

test "noon stops her partway along the road" {
  caught = shot_of([0, 0, 0, 0, 0, 0, 0, 1, 0, 0, 0, 0, 0, 0, 0], 1.0)
  expect caught.seconds == 600.0 and caught.blaze == 1.0
  expect center(0) + 240.0 < caught.ant.x < center(1) - 240.0

  // She has run 103 s of 118, from 240 units before the first place to 240 past the nest.
  expect (caught.ant.x - (860.0 - 620.0 * 103.0 / 118.0)).abs() < 0.000001
  expect caught.camera == caught.ant.x
}
