import ./toy { played }

test "a band's omen is the one that she meets" (turns: List<u8>) {
  var trip = played([0, 0, 0, 0, 0, 0, 0])
  for turn in turns {
    offers = trip.offers()
    if offers.is_empty() { break }
    trip.choose(offers[Int(turn) % offers.size])
    scene = trip.return_scene() else continue
    here = bands(trip).filter(band => band.stop == trip.stop and band.from <= trip.now < band.to)
    expect trip.now == noon or here.map(band => band.omen) == [scene.omen]
  }
}

test "the roads home allow for the glare to come" {
  // At 97, 116, 136 and 156 s, the glare is 1, 2, 2 and 2 s. Each road is 18 s without it.
  expect roads_home(played([0, 0, 0, 0, 0, 0, 0, 0])) == 79
  expect roads_home(played([0, 0, 0])) is none
}

test "the thread stops at noon" {
  // She sets out on the last road at 497 s, and it takes 118 s.
  last = knots(played([0, 0, 0, 0, 0, 0, 0, 1, 0, 0, 0, 0, 0, 0, 0])).last()
  expect last == Knot { seconds: 600, stop: 1.0 - 103.0 / 118.0 }
}
