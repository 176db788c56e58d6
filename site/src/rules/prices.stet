// What each choice costs, in seconds.
import ./desert { Gift }
import ./journey { Choice, Journey }
import ./sun

const dew_saving = 4
pub const shedding_seconds = 1

pub fn of(trip: Journey, choice: Choice) -> Int {
  match choice {
    :act(deed) => deed.seconds
    :lift(burden) => if trip.holds(:blade) { burden.seconds.ceil_div(2) } else { burden.seconds }
    :reply(reply) => reply.seconds
    :wait(seconds) => seconds
    :run => pace(trip, trip.desert.road_seconds).total()
    :cut(way) => pace(trip, way.seconds).total()
    :shed => shedding_seconds
  }
}

// The seconds that a road takes, by their causes.
pub data Pace { running: Int, glare: Int, load: Int }

pub fn Pace.total(self) -> Int { @running + @glare + @load }

pub fn pace(trip: Journey, length: Int) -> Pace { pace_at(trip, trip.now, length) }

pub fn pace_at(trip: Journey, now: Int, length: Int) -> Pace {
  pace_of(length, now, trip.load * trip.desert.crumb_seconds, gift => trip.holds(gift))
}

pub fn pace_of(length: Int, now: Int, weight: Int, holds: fn(Gift) -> Bool) -> Pace {
  Pace {
    running: if holds(:dew) { max(length - dew_saving, 1) } else { length },
    glare: if holds(:parasol) { 0 } else { sun.glare(now) },
    load: if holds(:sling) { weight / 2 } else { weight },
  }
}
