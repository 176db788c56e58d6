import ./desert { Deed }
import ./replaying { replay }
import ./toy { costs, plain, played, toy_deed, toy_desert, with_gifts }

test "a road home costs running, glare and load" {
  trip = played(plain + [0])
  expect pace(trip, 14) == Pace { running: 14, glare: 1, load: 4 }
  expect costs(trip) == [19, 1]
}

test "a borrowed thing helps until it's given back" {
  expect costs(played(with_gifts)) == [5, 15]
  expect pace(played(with_gifts + [1]), 14).load == 45
  expect played(with_gifts + [1, 0, 1, 0, 1]).holds(:sling)
  expect not played(with_gifts + [1, 0, 1, 0, 0]).holds(:sling)
}

test "thistledown takes the glare off a road, and dew takes 4 s" {
  (gift, expected) = each(
    (Gift.parasol, Pace { running: 14, glare: 0, load: 4 }),
    (Gift.dew, Pace { running: 10, glare: 1, load: 4 }),
  )
  var desert = toy_desert()
  desert.places[0].deeds = [Deed { ..toy_deed(:borrow), gift }]
  expect replay(desert, plain + [0]).map(trip => pace(trip, 14)) == expected
}
