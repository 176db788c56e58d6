// Journeys through the Sahara by random choices, for tests that need many.
import random
import ./places/sahara
import ./rules/calendar { Morning }
import ./rules/journey { Journey }

// A whole journey, as it stood at the start and after each choice.
pub fn moments(seed: u64, morning: Morning = 1) -> List<Journey> {
  var rng = random.new(seed), trip = Journey(sahara.on(morning))
  var found: List<Journey> = [trip]
  while not trip.is_over() {
    offers = trip.offers()
    trip.choose(offers[rng.below(offers.size)]) catch _ { panic("an offer was refused") }
    found.push(trip)
  }

  found
}

pub fn end_of(moments: [Journey]) -> Journey { moments[moments.size - 1] }

// The same journey, once it's over.
pub fn finished(seed: u64, morning: Morning = 1) -> Journey {
  end_of(moments(seed, morning: morning))
}

// A slow model, which plays out every run of choices on the journey itself until one gets her home.
pub fn can_get_home(trip: Journey) -> Bool {
  if trip.is_over() { return trip.phase == :home }
  quickest_first = trip.offers().sorted_by(offer => offer.seconds)
  quickest_first.any(offer => trip.after(offer) is some(next) and can_get_home(next))
}
