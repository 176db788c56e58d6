// The saga's illustrations, each of which is a moment of the journey played again.
import ../rules/journey { Journey, Step }
import ../trail
import ./staging { Ant, Look, Shot }

pub fn setting_out(trip: Journey) -> Shot { moment(trip, 0) }

pub fn ending(trip: Journey) -> Shot { moment(trip, trip.steps.size) }

pub fn deed(trip: Journey, stop: Int) -> Shot {
  just_after(trip, step => step.stop == stop and step.offer.choice is :act(_))
}

pub fn turning(trip: Journey) -> Shot { just_after(trip, step => step.offer.choice is :lift(_)) }

// The scene as she found it, or else the place without her, as its verse tells it.
pub fn homecoming(trip: Journey, stop: Int) -> Shot {
  if trip.steps.find_where(step => step.stop == stop and step.offer.choice is :reply(_))
      is some(index) {
    return moment(trip, index)
  }

  var shot = Shot {
    ..ending(trip),
    camera: staging.center(stop),
    ant: Ant { x: 0.0, opacity: 0.0 },
    blaze: 0.7,
  }

  unmet = trip.marks[stop - 1].deed
  shot.looks[stop - 1] = Look { verb: unmet.verb, occasion: :unmet(unmet.unmet_season) }
  shot
}

fn just_after(trip: Journey, is_wanted: fn(Step) -> Bool) -> Shot {
  index = trip.steps.find_where(is_wanted) else panic("the saga has only what she did")
  moment(trip, index + 1)
}

fn moment(trip: Journey, steps: Int) -> Shot {
  staging.shot(trail.rewind(trip, steps - 1), trail.rewind(trip, steps), 1.0)
}
