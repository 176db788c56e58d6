import ../known_trails { home_by_tunnel }
import ../rules/calendar { Morning }
import ../rules/desert { Gift, Season }
import ../rules/saga
import ../wandering

// A plate has her at that stop and that second, with what she was carrying then.
fn expect_shows(plate: Shot, then: Journey) {
  expect plate.camera == staging.center(then.stop) and plate.seconds == F64(then.now)
  expect (plate.ant.x - plate.camera).abs() <= 250.0 and plate.ant.opacity == 1.0
  expect plate.ant.facing == if then.burden is none { 1.0 } else { -1.0 }
  expect plate.ant.burden == then.burden and plate.ant.load == then.load
  expect plate.ant.gifts == Gift.all.filter(gift => then.holds(gift))
  expect plate.blaze == 0.0 and plate.weather == then.desert.weather()
  expect plate.landmarks == then.desert.places.map(place => place.landmark)
}

test "the outward plates show her setting out, each deed just done, and the turning" (
  seed: u64,
  morning: Morning,
) {
  set_time_limit(120s)
  moments = wandering.moments(seed, morning: morning)
  whole = wandering.end_of(moments)
  expect_shows(setting_out(whole), moments[0])

  // Each stop takes two choices: the road to it, and what she does there.
  expect_shows(turning(whole), moments[2 * 7])
  for stop in 1..=6 {
    plate = deed(whole, stop)
    expect_shows(plate, moments[2 * stop])
    expect plate.looks[stop - 1]
      == Look { verb: whole.marks[stop - 1].deed.verb, occasion: :just_done }
  }
}

test "a homeward plate shows the scene that she answered, or the place without her" (
  seed: u64,
  morning: Morning,
) {
  set_time_limit(120s)
  moments = wandering.moments(seed, morning: morning)
  whole = wandering.end_of(moments)
  for i, mark in whole.marks {
    plate = homecoming(whole, i + 1)
    faced = moments.last_where(trip => trip.stop == i + 1 and trip.return_scene() is not none)
    if faced is some(then) {
      expect plate.looks[i]
        == Look { verb: mark.deed.verb, occasion: :returning(mark.season_at(then.now)) }
      expect_shows(plate, then)
    } else {
      season = season_told(mark.deed.unmet[0])
      expect plate.looks[i] == Look { verb: mark.deed.verb, occasion: :unmet(season) }
      expect plate.camera == staging.center(i + 1) and plate.seconds == F64(min(whole.now, 600))
      expect plate.ant.opacity == 0.0 and plate.blaze == 0.7
    }
  }
}

test "the picture of her end has the places that she passed by as they then were" {
  trip = trail.follow(home_by_tunnel) else panic("not a trail")

  // The thistle's loan is 378 s old when she's home, and the date 346 s. Their verses tell of
  // later.
  expect ending(trip).looks[..2] == [
    Look { verb: :borrow, occasion: :returning(:early) },
    Look { verb: :leave, occasion: :returning(:early) },
  ]
  expect [1, 2].map(stop => homecoming(trip, stop).looks[stop - 1].occasion)
    == [:unmet(:late), :unmet(:ripe)]
}

test "the last plate shows her home, or where noon caught her" (seed: u64, morning: Morning) {
  set_time_limit(120s)
  whole = wandering.finished(seed, morning: morning)
  plate = ending(whole)
  if whole.phase == :home {
    expect_shows(plate, whole)
  } else {
    expect plate.seconds == 600.0 and plate.blaze == 1.0 and plate.ant.load == whole.load
    expect (plate.ant.x - plate.camera).abs() <= 250.0 and plate.ant.opacity == 1.0
    bound_for = whole.destination(whole.steps[whole.steps.size - 1].offer.choice)
    expect staging.center(bound_for) - 250.0 <= plate.ant.x <= staging.center(whole.stop) + 250.0
  }
}

// What each verse for an unmet deed tells of, as the season that's drawn so. These were matched by
// eye, so a verse that's changed has to be looked at again.
table season_told(first_line: Str) -> Season {
  "A bridge lies ready, hewn from end to end," => :ripe   // It lies across the gully.
  "The thistle holds its empty hand up high"   => :late   // It's upright, with no seed.
  "A small one by a thistle, keeping still,"   => :early  // She's on her feet.
  "He heaves the stone away, and lies in wait," => :late
  "He smooths his funnel, ready for his guest," => :ripe   // His jaws are folded.
  "A barley grain bursts open, all alone,"     => :ripe    // It has popped, and not slid in.
  "She cut a pass that she will never use."    => :early   // Sand is blowing over the pass.
  "A beetle watches where the ant went by,"    => :ripe    // She's up, and has no drop.
  "A beetle stands and waits, and always will," => :early  // She's alone.
  "The loom stands idle, one thread from the end." => :ripe
  "One thread lets go, and then the next, and then" => :late  // The web is down.
  "The date melts slowly, sweetening the bone." => :ripe      // There's syrup, and no raiders.
  "He bursts his door at last, and glares around." => :late
  "The lizard waits, with one eye swollen tight," => :early  // He's awake, in his door.
  "He eats the moth, and never does find out"  => :early
  "A road of glass lies shining, straight and true," => :ripe  // It's still blue.
  "The cricket sings his one song through again," => :late
  "A little smoke goes up, and thins, and ends:" => :late  // The grub is burnt.
  else                                         => panic("this verse hasn't been looked at")
}

test "a deed that she never came back to looks as its verse tells, whenever the journey ended" {
  set_time_limit(120s)
  var verses = Set<Text>()
  for seed in 0..60 {
    // Noon can't catch her before the bottle, so each turn stands in for an ending.
    for trip in wandering.moments(u64(seed)) {
      for facing in saga.facings(trip) {
        if not trip.is_homeward() or facing.visit is not none { continue }
        verse = facing.homeward_verse()[0][0]
        look = homecoming(trip, facing.stop).looks[facing.stop - 1]
        expect look.verb == facing.mark.deed.verb and look.occasion == :unmet(season_told(verse))
        expect look.done == 1.0 and not look.is_gathered and not look.is_settled
        verses.add(verse)
      }
    }
  }

  expect verses.size == 18
}
