import random
import ../rules/journey { Journey }
import ../rules/replaying { replay }
import ../rules/saga { Name }
import ../rules/desert { Landmark, Season }
import ../rules/way_home
import ../trail
import ../wandering

fn all_deeds() -> List<Deed> { first_morning.places.flat_map(place => place.deeds) }

test "every deed can ripen into help, and into trouble" {
  for deed in all_deeds() {
    omens = Season.all.map(season => deed.scene(season).omen)
    expect omens.has(:help) and omens.has(:trouble)
  }
}

test "a debt can be settled in every season, and nothing else can" {
  for deed in all_deeds() {
    for season in Season.all {
      expect deed.scene(season).replies.any(reply => reply.keeps_word) == deed.verb.is_debt
    }
  }
}

test "she holds a gift just when she has borrowed" {
  for deed in all_deeds() { expect (deed.gift is not none) == (deed.verb == :borrow) }
}

test "on morning 1, each shortcut can be learned before its start, and ends short of the nest" {
  for index, place in first_morning.places {
    for deed in place.deeds {
      if deed.shortcut is some(way) { expect index + 1 <= way.from <= 6 and way.to >= 1 }
    }
  }
}

// There are 3^6 ways out, and each is a number whose digits in base 3 are her deeds.
test "whatever she does on the way out, she can get home with a wing" {
  set_time_limit(120s)
  for way_out in 0..729 {
    var picks: List<Int> = [0]
    for place in 0..6 { picks.extend([way_out / 3.pow(place) % 3, 0]) }
    var trip = replay(first_morning, picks + [0]) else panic("a pick isn't offered")
    while trip.offers().min_by(offer => offer.seconds) is some(quickest) { trip.choose(quickest) }
    expect trip.phase == :home
  }
}

table trail_to(name: Name) -> Str {
  :poor_but_true       => "121111131113111321121111"
  :light_footed        => "111311131311121112121112111"
  :empty_worded        => "111112111211111111121212121"
  :well_remembered     => "131111111312121112111111111"
  :unbeholden          => "11111113111312121121111"
  :slippery            => "13131312111312112211221"
  :shade_of_her_people => "1313131112121311111111211"
  :mountain_mover      => "11131113111112111121121"
  :magnificent_thief   => "12131111111313111121121"
  :sun_taken           => "1213131112131311111111111"
}

test "every name can be earned" {
  for name in Name.all {
    trip = trail.follow(trail_to(name)) else panic("not a trail")
    expect trip.is_over() and saga.name_earned(trip) == name
  }
}

test "every return scene can be reached" {
  set_time_limit(120s)
  var rng = random.new(1), met = Set<Couplet>()
  for _ in 0..600 {
    var trip = Journey(first_morning)
    while not trip.is_over() {
      offers = trip.offers()
      trip.choose(offers[rng.below(offers.size)])
      if trip.return_scene() is some(scene) { met.add(scene.verse) }
    }
  }

  expect met.size == 6 * 3 * 3
}

// A card gives one window of help, which ends when the deed spoils.
test "every deed is help when it's ripe, and trouble when it's late" {
  for deed in all_deeds() {
    expect deed.ripe.omen == :help and deed.late.omen == :trouble
  }
}

// The rules prove only that the wait itself ends by noon.
test "after any wait she can still get home" {
  set_time_limit(120s)
  var places = Set<Int>()
  for seed in 0..400 {
    for trip in wandering.moments(u64(seed)) {
      wait = trip.offers().first_where(offer => offer.choice is :wait(_)) else continue
      expect trip.after(wait) is some(waited) and wandering.can_get_home(waited)
      places.add(trip.stop)
    }
  }

  expect places.size == 6
}

test "morning 1 is the desert as it always was" { expect on(1) == first_morning }

const numbered: List<Landmark> = [:thistle, :pit, :dune, :skull, :cairn, :bottle]

// All of a deed but its words, its seasons and its shortcut's ends.
fn figures(deed: Deed) -> Text {
  scenes = Season.all.map(season => deed.scene(season)).map(scene => {
    replies =
      scene.replies.map(reply => "{reply.label} {reply.seconds} {reply.crumbs} {reply.keeps_word}")
    "{scene.omen.name} {replies.join(", ")}"
  })

  "{deed.label} {deed.verb.name} {deed.seconds} {deed.gift?.name else ""} {deed.unmet_season.name} "
    + "{deed.shortcut?.name else ""} {deed.shortcut?.seconds else 0} {scenes.join("; ")}"
}

test "a morning moves the places, their seasons and their shortcuts, forbids a verb, and no more" {
  set_time_limit(120s)
  for morning in 1..=330 {
    desert = on(morning)
    expect Desert { ..desert, morning: 1, places: first_morning.places } == first_morning
    expect desert.places.map(place => place.landmark)
      == calendar.order(morning).map(number => numbered[number - 1])
    forbidden = ["", "topple", "borrow", "promise", "leave"][(morning - 1) % 5]
    for index, place in desert.places {
      first_index = numbered.find(place.landmark) else panic("not a landmark")
      nearer = first_index - index
      usual = first_morning.places[first_index].deeds.filter(deed => deed.verb.name != forbidden)
      expect place.name == first_morning.places[first_index].name
      expect place.deeds.map(deed => figures(deed)) == usual.map(deed => figures(deed))
      for i, deed in place.deeds {
        expect deed.ripens == usual[i].ripens + 70 * nearer
        expect deed.spoils == usual[i].spoils + 70 * nearer
        expect deed.shortcut.map(way => (way.from + nearer, way.to + nearer))
          == usual[i].shortcut.map(way => (way.from, way.to))
        if deed.shortcut is some(way) { expect index + 1 <= way.from <= 7 }
      }
    }
  }
}

test "on every morning, a new ant can get home" {
  set_time_limit(120s)
  for morning in 1..=330 {
    expect way_home.is_left(Journey(on(morning))) and wandering.can_get_home(Journey(on(morning)))
  }
}

// Every hint and line of verse that the places have.
fn words_of(desert: Desert) -> Text {
  var lines = List<Text>()
  for place in desert.places {
    lines.extend(place.verse)
    for deed in place.deeds {
      lines.extend([deed.hint, deed.verse[0], deed.verse[1], deed.unmet[0], deed.unmet[1]])
      for season in Season.all {
        lines.extend(deed.scene(season).verse)
        for reply in deed.scene(season).replies { lines.extend(reply.verse) }
      }
    }
  }

  lines.join("\n")
}

// These were found by reading all the words, for any that depend on the order or on the clock.
test "only morning 1 has the words that count on its order" {
  set_time_limit(120s)
  for morning in 1..=330 {
    words = words_of(on(morning))
    for phrase in [
      "about a minute",
      "The world begins",
      "noon",
      "shrunk to nothing",
      "the skull, the glass",
    ] {
      expect words.contains(phrase) == (morning == 1)
    }
  }
}
