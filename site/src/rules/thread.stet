// A journey as a chart: her thread through the stops, and the ripening of what she left at each.
import ./desert { Omen, Season }
import ./journey { Journey }
import ./last_road
import ./prices
import ./sun { noon }

// From `from` until just before `to`, she'd find this omen at this stop.
pub data Band { stop: Int, from: Int, to: Int, omen: Omen }

spec fn covers(band: Band, stop: Int, second: Int) -> Bool {
  band.stop == stop and band.from <= second < band.to
}

spec fn is_true(band: Band, trip: Journey) -> Bool {
  trip.marks.get(band.stop - 1) is some(mark)
    and mark.left_at <= band.from < band.to <= noon
    and every second in band.from..band.to { mark.scene_at(second).omen == band.omen }
}

pub fn bands(trip: Journey) -> List<Band> {
  // At each of its seconds, a band has the omen that she'd meet then.
  claim every band in result { is_true(band, trip) }

  // The bands leave no gap between a deed and noon.
  claim every i, mark in trip.marks {
    every second in mark.left_at..noon {
      any band in result { covers(band, i + 1, second) }
    }
  }

  var found = List<Band>()
  for i, mark in trip.marks {
    ages: List<Int> = [0, mark.deed.ripens, mark.deed.spoils, noon]
    turns = ages.map(age => min(mark.left_at + age, noon))
    for turn, season in Season.all {
      band = Band {
        stop: i + 1,
        from: turns[turn],
        to: turns[turn + 1],
        omen: mark.deed.scene(season).omen,
      }

      if band.from < band.to { found.push(band) }
    }
  }

  found
}

pub data Knot { seconds: Int, stop: F64 }

// The thread ends at noon, which may be partway along a road.
pub fn knots(trip: Journey) -> List<Knot> {
  var found = trip.steps.map(step => Knot { seconds: step.began, stop: F64(step.stop) })
  found.push(Knot { seconds: min(trip.now, noon), stop: F64(trip.stop) + strayed(trip) })
  found
}

fn strayed(trip: Journey) -> F64 {
  road = last_road.of(trip) else return 0.0
  F64((road.to - trip.stop) * road.seconds_run) / F64(road.seconds)
}

// The seconds that the roads home would take with her present load and gifts, if no place held her
// up. It's none until she has turned back.
pub fn roads_home(trip: Journey) -> Int? {
  if not trip.is_homeward() or trip.is_over() { return none }
  var now = trip.now
  for _ in 0..trip.stop {
    now += prices.pace_at(trip, now, trip.desert.road_seconds).total()
  }

  now - trip.now
}
