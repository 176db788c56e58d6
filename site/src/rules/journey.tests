import ./replaying { replay }
import ./toy { costs, plain, played, toy_deed, toy_desert, with_gifts, with_tunnel }

fn route(journey: Journey) -> List<Int> { journey.visits.map(visit => visit.stop) }

test "the way out leaves a mark at each place" {
  journey = played(plain)
  expect journey.marks.map(mark => mark.left_at) == [24, 48, 72]
  expect (journey.stop, journey.now) == (4, 87)
  expect costs(journey) == [10, 30]
}

test "the way home is the way out, backward" {
  journey = played(plain + [0, 0, 0, 0, 1, 0, 1, 0])
  expect route(journey) == [3, 2, 1, 0]
  expect journey.phase == :home and journey.offers().is_empty()
}

test "a shortcut is offered only where it starts, and only if she learned it" {
  expect costs(played(with_tunnel + [0])) == [19, 1]
  expect costs(played(plain + [0, 0, 0])) == [20, 1]
  expect costs(played(with_tunnel + [0, 0, 0])) == [20, 26, 1]
  expect route(played(with_tunnel + [0, 0, 0, 1, 1, 0])) == [3, 1, 0]
}

test "waiting turns trouble into help" {
  // She's back at 116 s, and what she left at 72 s ripens at 172 s.
  early = played(plain + [0, 0])
  expect early.return_scene()?.omen == :trouble and costs(early) == [20, 56]
  ripe = played(plain + [0, 0, 1])
  expect ripe.now == 172 and ripe.return_scene()?.omen == :help
  expect played(plain + [0, 0, 1, 0]).load == 5
}

test "she can't pay or drop her last crumb" {
  expect played(plain + [0, 0]).offers().all(offer => not asks_for_food(offer))
  expect played(with_gifts + [1, 0]).offers().any(asks_for_food)
  expect costs(played(plain + [0, 1])) == [17]
}

fn asks_for_food(offer: Offer) -> Bool { offer.choice is :reply(reply) and reply.crumbs < 0 }

test "noon catches her on the road, and she never arrives" {
  journey = played(plain + [1, 0, 0, 0, 0, 0, 0, 0])
  expect journey.phase == :caught and journey.now > 600
  expect route(journey) == [3, 2, 1] and journey.offers().is_empty()
}

test "an offer that's out of date, or cut in price, is refused" {
  var journey = played([])
  run = journey.offers()[0]
  expect journey.choose(Offer { ..run, seconds: 1 }) fails NotOffered {}
  journey.choose(run)
  expect journey.choose(run) fails NotOffered {}
  expect journey.now == 14
  expect replay(toy_desert(), [0, 7]) is none
}

test "she can't wait for longer than the shade will last" {
  slow = Deed { ..toy_deed(:leave), ripens: 300, spoils: 400 }
  var desert = toy_desert()
  desert.places[2].deeds = [slow]

  // It ripens 256 s after she's back at 116 s, and the shade has 160 s left.
  expect replay(desert, plain + [0, 0]).map(costs) == [20]
}

test "home at exactly noon is home, and a second later isn't" {
  // There are two roads of 14 s, the second with 9 s of glare and 2 s of load.
  for (seconds, phase) in [(561, Phase.home), (562, Phase.caught)] {
    burden = Burden { piece: :wing, label: "", seconds, crumbs: 1, verse: ["", ""] }
    desert = Desert { ..toy_desert(), places: [], burdens: [burden] }
    expect replay(desert, [0, 0, 0]).map(journey => journey.phase) == phase
  }
}

test "if two places lend her a sling, giving one back leaves her the other" {
  var desert = toy_desert()
  desert.places[0].deeds = [Deed { ..toy_deed(:borrow), gift: :sling }]
  journey = replay(desert, with_gifts + [0, 0, 0, 0, 0, 0, 0]) else panic("a pick isn't offered")
  expect journey.has_kept_word(1) and not journey.has_kept_word(2)
  expect journey.holds(:sling)
}
