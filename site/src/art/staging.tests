import ../rules/toy { played }

fn shot_of(picks: [Int], progress: F64) -> Shot {
  shot(played(picks[..picks.size - 1]), played(picks), progress)
}

test "the camera, the clock and the ant cross a road together" {
  halfway = shot_of([0], 0.5)
  expect (halfway.camera, halfway.seconds, halfway.ant.x) == (550.0, 7.0, 520.0)
}

test "each place is drawn in the season that she met it in" {
  // The last of the three was 44 s old when she met it, and has ripened since.
  home = shot_of([0, 0, 0, 0, 0, 0, 0, 0, 0, 0, 0, 1, 0, 0, 0], 1.0)
  expect home.looks.map(look => look.season) == [:ripe, :ripe, :early]
  expect home.looks.map(look => look.is_gathered) == [true, false, false]
  expect (home.ant.facing, home.ant.load) == (-1.0, 5)
}

test "noon stops her partway along the road" {
  caught = shot_of([0, 0, 0, 0, 0, 0, 0, 1, 0, 0, 0, 0, 0, 0, 0], 1.0)
  expect caught.seconds == 600.0 and caught.blaze == 1.0
  expect center(0) + 240.0 < caught.ant.x < center(1) - 240.0
}
