import ../rules/desert { Gift }
import ../wandering

// A plate has her at that stop and that second, with what she was carrying then.
fn expect_shows(plate: Shot, then: Journey) {
  expect plate.camera == staging.center(then.stop) and plate.seconds == F64(then.now)
  expect (plate.ant.x - plate.camera).abs() <= 250.0 and plate.ant.opacity == 1.0
  expect plate.ant.facing == if then.burden is none { 1.0 } else { -1.0 }
  expect plate.ant.burden == then.burden and plate.ant.load == then.load
  expect plate.ant.gifts == Gift.all.filter(gift => then.holds(gift))
  expect plate.blaze == 0.0
}

test "the outward plates show her setting out, each deed just done, and the turning" (seed: u64) {
  set_time_limit(120s)
  moments = wandering.moments(seed)
  whole = moments[moments.size - 1]
  expect_shows(setting_out(whole), moments[0])

  // Each stop takes two choices: the road to it, and what she does there.
  expect_shows(turning(whole), moments[2 * 7])
  for stop in 1..=6 {
    plate = deed(whole, stop)
    expect_shows(plate, moments[2 * stop])
    expect plate.looks[stop - 1] == staging.Look { verb: whole.marks[stop - 1].deed.verb }
  }
}

test "a homeward plate shows the scene that she answered, or the place without her" (seed: u64) {
  set_time_limit(120s)
  moments = wandering.moments(seed)
  whole = moments[moments.size - 1]
  for i, mark in whole.marks {
    plate = homecoming(whole, i + 1)
    faced = moments.last_where(trip => trip.stop == i + 1 and trip.return_scene() is not none)
    seconds = faced?.now else min(whole.now, 600)
    expect plate.looks[i] == staging.Look { verb: mark.deed.verb, season: mark.season_at(seconds) }
    if faced is some(then) {
      expect_shows(plate, then)
    } else {
      expect plate.camera == staging.center(i + 1) and plate.seconds == F64(seconds)
      expect plate.ant.opacity == 0.0
    }
  }
}

test "the last plate shows her home, or where noon caught her" (seed: u64) {
  set_time_limit(120s)
  moments = wandering.moments(seed)
  whole = moments[moments.size - 1]
  plate = ending(whole)
  if whole.phase == :home {
    expect_shows(plate, whole)
  } else {
    expect plate.seconds == 600.0 and plate.blaze == 1.0 and plate.ant.load == whole.load
    expect (plate.ant.x - plate.camera).abs() <= 250.0 and plate.ant.opacity == 1.0
    bound_for = whole.destination(whole.steps[whole.steps.size - 1].offer.choice)
    expect staging.center(bound_for) - 250.0 <= plate.ant.x <= staging.center(whole.stop) + 250.0
  }
}
