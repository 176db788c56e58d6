// The order that a turn's cards lie in. Saves and links count by the order of `Journey.offers`, and
// keep their meaning for good, so the cards are sorted here and never there.
import ./journey { Journey, Offer }

pub fn cards(trip: Journey) -> List<Offer> {
  // No card is added or lost, and each can be played, for just the seconds that are on it.
  claim is_permutation(result, trip.offers())
  claim every card in result {
    trip.after(card) is some(next) and next.now == trip.now + card.seconds
  }

  // At a place or the locust, no card costs less than the one before it, and cards that cost the
  // same stay in the order that they're offered in.
  claim if trip.phase == :scene {
    every i in 1..result.size { result[i - 1].seconds <= result[i].seconds }
  }

  claim if trip.phase == :scene {
    keeps_ties(result, trip.offers(), (a, b) => a.seconds < b.seconds)
  }

  // Between places no card moves.
  claim if trip.phase != :scene { result == trip.offers() }

  offers = trip.offers()
  if trip.phase == :scene { offers.sorted_by(offer => offer.seconds) } else { offers }
}
