import ../wandering

// A slow model, which deals out the cards that cost 1 s, then those that cost 2 s, and so on.
fn dealt(offers: List<Offer>) -> List<Offer> {
  is_between_places = offers.any(offer => offer.choice is :run)
  if is_between_places { return offers }
  var found = List<Offer>()
  for seconds in 1..=600 {
    found.extend(offers.filter(offer => offer.seconds == seconds))
  }

  found
}

test "on every morning, a place's cards lie cheapest first, and a road's as they're offered" {
  set_time_limit(120s)
  for morning in 1..=330 {
    for trip in wandering.moments(u64(morning), morning: morning) {
      expect cards(trip) == dealt(trip.offers())
    }
  }
}
