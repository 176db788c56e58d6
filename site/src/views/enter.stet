// The card that Enter plays when the player hasn't chosen one. presses.stet has the key itself.
import ../rules/journey { Choice, Journey, Offer }
import ../rules/way_home

pub fn plays(trip: Journey) -> Offer? {
  // Enter alone never loses an ant who could still get home.
  claim if way_home.exists(trip) and result is some(offer) { way_home.exists_after(trip, offer) }

  // It plays its usual card, unless that leaves no way home and another card leaves one.
  claim every offer: Offer {
    (result == offer)
      == (trip.offers().has(offer)
        and is_usual(trip, offer.choice)
        and (way_home.exists_after(trip, offer)
          or every other in trip.offers() { not way_home.exists_after(trip, other) }))
  }

  usual = try trip.offers().first_where(offer => is_usual(trip, offer.choice))
  if way_home.is_left_after(trip, usual) or not way_home.is_left(trip) { usual } else { none }
}

// On a road, Enter runs on. But after she has dropped a crumb, a second Enter drops another.
fn is_usual(trip: Journey, choice: Choice) -> Bool {
  is_shedding = trip.steps.last()?.offer.choice is some(:shed) and trip.load > 1
  if is_shedding { choice is :shed } else { choice is :run }
}
