import random
import ../rules/journey { Journey, replay }
import ../rules/saga { Name }
import ../rules/desert { Deed, Season }
import ../wandering

fn all_deeds() -> List<Deed> { whole.places.flat_map(place => place.deeds) }

test "every deed can ripen into help, and into trouble" {
  for deed in all_deeds() {
    omens = Season.all.map(season => deed.scene(season).omen)
    expect omens.has(:help) and omens.has(:trouble)
  }
}

test "a debt can be settled in every season, and nothing else can" {
  for deed in all_deeds() {
    for season in Season.all {
      expect deed.scene(season).replies.any(reply => reply.keeps_word) == deed.verb.is_debt
    }
  }
}

test "she holds a gift just when she has borrowed" {
  for deed in all_deeds() { expect (deed.gift is not none) == (deed.verb == :borrow) }
}

test "each shortcut can be learned before its start, and ends short of the nest" {
  for index, place in whole.places {
    for deed in place.deeds {
      if deed.shortcut is some(way) { expect index + 1 <= way.from <= 6 and way.to >= 1 }
    }
  }
}

// There are 3^6 ways out, and each is a number whose digits in base 3 are her deeds.
test "whatever she does on the way out, she can get home with a wing" {
  set_time_limit(120s)
  for way_out in 0..729 {
    var picks: List<Int> = [0]
    for place in 0..6 { picks.extend([way_out / 3.pow(place) % 3, 0]) }
    var trip = replay(whole, picks + [0]) else panic("a pick isn't offered")
    while trip.offers().min_by(offer => offer.seconds) is some(quickest) { trip.choose(quickest) }
    expect trip.phase == :home
  }
}

table journey_to(name: Name) -> Str {
  :poor_but_true       => "010000020002000210010000"
  :light_footed        => "000200020200010001010001000"
  :empty_worded        => "000001000100000000010101010"
  :well_remembered     => "020000000201010001000000000"
  :unbeholden          => "00000002000201010010000"
  :slippery            => "02020201000201001100110"
  :shade_of_her_people => "0202020001010200000000100"
  :mountain_mover      => "00020002000001000010010"
  :magnificent_thief   => "01020000000202000010010"
  :sun_taken           => "0102020001020200000000000"
}

test "every name can be earned" {
  for name in Name.all {
    picks = journey_to(name).bytes.map(digit => Int(digit - '0'))
    trip = replay(whole, picks) else panic("a pick isn't offered")
    expect trip.is_over() and saga.name_earned(trip) == name
  }
}

test "every return scene can be reached" {
  set_time_limit(120s)
  var rng = random.new(1), met = Set<Couplet>()
  for _ in 0..600 {
    var trip = Journey(whole)
    while not trip.is_over() {
      offers = trip.offers()
      trip.choose(offers[rng.below(offers.size)])
      if trip.return_scene() is some(scene) { met.add(scene.verse) }
    }
  }

  expect met.size == 6 * 3 * 3
}

// A card gives one window of help, which ends when the deed spoils.
test "every deed is help when it's ripe, and trouble when it's late" {
  for deed in all_deeds() {
    expect deed.ripe.omen == :help and deed.late.omen == :trouble
  }
}

// The rules prove only that the wait itself ends by noon.
test "after any wait she can still get home" {
  set_time_limit(120s)
  var places = Set<Int>()
  for seed in 0..400 {
    for trip in wandering.moments(u64(seed)) {
      wait = trip.offers().first_where(offer => offer.choice is :wait(_)) else continue
      expect trip.after(wait) is some(waited) and wandering.can_get_home(waited)
      places.add(trip.stop)
    }
  }

  expect places.size == 6
}
