// Each card is read as a player reads it, from its words, and compared with what then happens.
import random
import ../rules/calendar { Morning }
import ../rules/desert { Gift }
import ../rules/journey { Phase }
import ../trail
import ../wandering

fn notes_of(trip: Journey, offer: Offer) -> List<Text> {
  card(trip, offer).notes.map(note => note.text)
}

fn taken(trip: Journey, offer: Offer) -> Journey {
  var next = copy trip
  next.choose(offer) catch _ { panic("an offer was refused") }
  next
}

// The first and last ages at which a deed's card promises help.
fn promised_ages(notes: [Text]) -> (Int, Int)? {
  window = try (try notes[0].strip_prefix("Help if she's back ")).strip_suffix(" s later")
  if window.strip_prefix("up to ") is some(last) { return (0, try last.to_int()) }
  (first, last) = window.cut_text("–")
  (try first.to_int(), try (try last).to_int())
}

test "a deed's card promises help for just the seconds that it's help" {
  set_time_limit(120s)
  for morning in 1..=330 {
    trip = Journey(sahara.on(morning))
    for deed in trip.desert.places.flat_map(place => place.deeds) {
      notes = deed_notes(trip, deed).map(note => note.text)
      (first, last) = promised_ages(notes) else panic("no window")
      for age in 0..=600 {
        expect (deed.scene(deed.season(age)).omen == :help) == (first <= age <= last)
      }
    }
  }
}

test "that promise is kept when she comes back, even on the second that it begins or ends" {
  set_time_limit(120s)
  var edges = Set<Text>()
  for seed in 0..400 {
    moments = wandering.moments(u64(seed))
    steps = wandering.end_of(moments).steps
    var promises = List<(Int, Int)>()
    for turn, step in steps {
      if step.offer.choice is :act(_) {
        promises.push(promised_ages(notes_of(moments[turn], step.offer)) else panic("no window"))
      }

      trip = moments[turn + 1]
      scene = trip.return_scene() else continue
      (first, last) = promises[trip.stop - 1]

      // Each place takes a road and a deed, so this is when she finished the deed here.
      age = trip.now - moments[2 * trip.stop].now
      expect (scene.omen == :help) == (first <= age <= last)
      if step.offer.choice is :wait(_) { continue }
      notes = notes_of(moments[turn], step.offer).filter(note => note != "No way home after this")
      expect notes[0] == "She'll find {scene.omen.name} there"
      if age == first - 1 { edges.add("a second early") }
      if age == first { edges.add("the first second") }
      if age == last { edges.add("the last second") }
      if age == last + 1 { edges.add("a second late") }
    }
  }

  expect edges.size == 4
}

// The notes that a card should have had, worked out from what changed when it was played.
fn hindsight(before: Journey, after: Journey) -> List<Note> {
  if after.now > 600 { return [Note { text: "Noon will catch her", tone: :bad }] }
  notes = hindsight_before_noon(before, after)
  if wandering.can_get_home(after) { return notes }
  [Note { text: "No way home after this", tone: :bad }] + notes
}

fn hindsight_before_noon(before: Journey, after: Journey) -> List<Note> {
  if after.stop != before.stop { return hindsight_of_road(before, after) + poverty(after) }
  if after.return_scene()?.omen == :help {
    return [Note { text: "Until this ripens", tone: :good }] + poverty(after)
  }

  var notes = List<Note>()
  crumbs = (after.load - before.load).abs().with_noun("crumb", "crumbs")
  if after.load > before.load { notes.push(Note { text: "+{crumbs}", tone: :good }) }
  if after.load < before.load { notes.push(Note { text: "−{crumbs}", tone: :bad }) }
  if before.return_scene() is not none and is_owed(before, before.stop) {
    notes.push(
      if is_owed(after, before.stop) {
        Note { text: "Breaks her word", tone: :bad }
      } else {
        Note { text: "Keeps her word", tone: :good }
      }
    )
  }

  for gift in Gift.all {
    if after.holds(gift) and not before.holds(gift) { notes.push(Note { text: gift.effect }) }
    if before.holds(gift) and not after.holds(gift) {
      notes.push(Note { text: "Gives up the {gift.label.lower_ascii()}" })
    }
  }

  if after.marks.get(before.marks.size)?.deed.shortcut is some(way) {
    (from, to) = (sahara.the(after.desert, way.from), sahara.the(after.desert, way.to))
    notes.push(Note { text: "Shortcut from {from} to {to}" })
  }

  notes
}

fn hindsight_of_road(before: Journey, after: Journey) -> List<Note> {
  var notes: List<Note> = match after.return_scene()?.omen {
    some(:help) => [Note { text: "She'll find help there", tone: :good }]
    some(:trouble) => [Note { text: "She'll find trouble there", tone: :bad }]
    none => []
  }

  for stop in reverse 1..=6 {
    if not (after.stop < stop < before.stop) { continue }
    notes.push(
      if is_owed(after, stop) {
        Note { text: "Skips {sahara.the(after.desert, stop)}, and breaks her word", tone: :bad }
      } else {
        Note { text: "Skips {sahara.the(after.desert, stop)}" }
      }
    )
  }

  notes
}

fn poverty(trip: Journey) -> List<Note> {
  scene = trip.return_scene() else return []
  honest = scene.replies.filter(reply => reply.keeps_word)
  if honest.is_empty() or honest.any(reply => trip.load + reply.crumbs >= 1) { return [] }
  [Note { text: "Too few crumbs to keep her word", tone: :bad }]
}

fn is_owed(trip: Journey, stop: Int) -> Bool {
  trip.marks[stop - 1].deed.verb is :borrow | :promise and not trip.has_kept_word(stop)
}

test "every card's notes are what happens if it's played" (seed: u64, morning: Morning) {
  set_time_limit(120s)
  for trip in wandering.moments(seed, morning: morning) {
    for offer in trip.offers() {
      // A deed's first note is its promise of help, which is tested above.
      notes = card(trip, offer).notes[if offer.choice is :act(_) { 1 } else { 0 }..]
      expect notes == hindsight(trip, taken(trip, offer))
    }
  }
}

// A road's running, glare and load, by the figures in README.md and on the gifts' cards.
fn road_parts(trip: Journey, length: Int, holds: fn(Gift) -> Bool) -> [Int; 3] {
  shadow = (600 - trip.now) / 6
  [
    if holds(:dew) { length - 4 } else { length },
    if holds(:parasol) { 0 } else { (100 - shadow) / 10 },
    if holds(:sling) { trip.load * 3 / 2 } else { trip.load * 3 },
  ]
}

fn price(trip: Journey, offer: Offer, holds: fn(Gift) -> Bool) -> Int {
  match offer.choice {
    :act(deed) => deed.seconds
    :lift(burden) => if holds(:blade) { (burden.seconds + 1) / 2 } else { burden.seconds }
    :reply(reply) => reply.seconds
    :wait(seconds) => seconds
    :run => road_parts(trip, 20, holds).sum()
    :cut(way) => road_parts(trip, way.seconds, holds).sum()
    :shed => 1
  }
}

test "every card has the right price, and a road's says where it leads and why it costs that" (
  seed: u64,
  morning: Morning,
) {
  set_time_limit(120s)
  for trip in wandering.moments(seed, morning: morning) {
    for offer in trip.offers() {
      expect offer.seconds == price(trip, offer, gift => trip.holds(gift))
      if offer.choice is not :run | :cut(_) { continue }
      shown = card(trip, offer)
      length = if offer.choice is :cut(way) { way.seconds } else { 20 }
      parts = road_parts(trip, length, gift => trip.holds(gift))
      var causes = List<Text>()
      for i, cause in ["running", "glare", "load"] {
        if parts[i] > 0 { causes.push("{parts[i]} s of {cause}") }
      }

      expect shown.hint == causes.join(" + ")
      after = taken(trip, offer)
      expect after.phase == :caught
        or shown.label.ends_with(" to {sahara.the(after.desert, after.stop)}")
    }
  }
}

// The cards that a player would expect a gift to make cheaper, going only by its words.
fn is_promised(note: Str, shown: Card, trip: Journey) -> Bool {
  is_road = shown.kind is "Road" | "Shortcut"
  if note.contains("road") { return is_road }
  if note.contains("load") { return is_road and trip.load > 0 }
  if note.ends_with("at the locust") { return trip.stop == 7 and trip.phase == :scene }

  // Any other note begins with a verb, and so does each card's label.
  note.starts_with("{shown.label.cut(' ').0}s ")
}

// What a card would cost now if she had never had the gift.
fn price_without(gift: Gift, trip: Journey, offer: Offer) -> Int {
  price(trip, offer, other => other != gift and trip.holds(other))
}

test "a gift makes just the cards cheaper that its note tells of" {
  set_time_limit(120s)
  var helpful = Set<Text>()
  for seed in 0..200 {
    for trip in wandering.moments(u64(seed), morning: seed % 330 + 1) {
      for gift in Gift.all.filter(gift => trip.holds(gift)) {
        for offer in trip.offers() {
          shown = describe(trip, offer)
          is_cheaper = offer.seconds < price_without(gift, trip, offer)
          if is_cheaper { helpful.add(gift.name) }

          // There's no glare to save in her first minute.
          if gift == :parasol and trip.now < 60 { continue }
          expect (gift.effect, shown.label, is_cheaper)
            == (gift.effect, shown.label, is_promised(gift.effect, shown, trip))
        }
      }
    }
  }

  expect helpful.size == Gift.all.size
}

test "a card warns her if the help ahead, or keeping her word, will be beyond her means" {
  set_time_limit(120s)
  var lacks = Set<Text>()
  for seed in 0..400 {
    for trip in wandering.moments(u64(seed)) {
      for offer in trip.offers() {
        there = taken(trip, offer)
        scene = there.return_scene() else continue
        replies =
          there.offers().filter_map(next => if next.choice is :reply(reply) { reply } else { none })

        // A reply is no help if she'd have had it anyway, by coming too late.
        too_late = there.marks[there.stop - 1].deed.late.replies
        lacks_help = scene.omen == :help and replies.all(reply => too_late.has(reply))
        lacks_means = is_owed(there, there.stop) and not replies.any(reply => reply.keeps_word)
        is_warned = notes_of(trip, offer).any(note => note.starts_with("Too few crumbs"))
        expect is_warned == (lacks_help or lacks_means)
        if is_warned { lacks.add("{card(trip, offer).kind} to {scene.omen.name}") }
      }
    }
  }

  expect ["Wait to help", "Road to help", "Road to trouble"].all(kind => lacks.has(kind))
}

fn figures_in(words: Str) -> List<F64> {
  words.split(' ').list().filter_map(word => word.to_float())
}

test "the figures in a burden's hint are what its crumbs cost on each road home" (
  seed: u64,
  morning: Morning,
) {
  set_time_limit(120s)
  moments = wandering.moments(seed, morning: morning)

  // The first is for as long as she has the gifts that she has now, and the last is for no gifts.
  turning = moments[2 * 7 - 1]
  rates = figures_in(card(turning, turning.offers()[0]).hint)
  for trip in moments {
    for offer in trip.offers() {
      hint = card(trip, offer).hint
      match offer.choice {
        :lift(_) => expect figures_in(hint) == rates
        :run | :cut(_) => {
          rate = if trip.holds(:sling) { rates[0] } else { rates[rates.size - 1] }
          weight = if hint.ends_with(" of load") { figures_in(hint).last() } else { some(0.0) }
          expect weight == (rate * F64(trip.load)).floor()
        }
        // A figure in any other hint would need a test of its own.
        else => expect not hint.bytes.any(byte => byte.is_digit())
      }
    }
  }
}

fn warns_of_noon(trip: Journey, offer: Offer) -> Bool {
  notes_of(trip, offer).any(note => note is "No way home after this" | "Noon will catch her")
}

// Checks every card from here up to the burdens, and counts the ways to the locust.
fn count_unwarned_ways_out(trip: Journey) -> Int {
  for offer in trip.offers() { expect not warns_of_noon(trip, offer) }
  if trip.stop == 7 {
    1
  } else {
    trip.offers().sum(offer => count_unwarned_ways_out(taken(trip, offer)))
  }
}

test "no card on any way out has a warning, and nor does any burden" {
  set_time_limit(120s)
  expect count_unwarned_ways_out(Journey(sahara.first_morning)) == 729
}

test "always taking the first card with no warning gets her home" {
  var trip = trail.follow("13111113111313") else panic("not a trail")
  while trip.offers().first_where(offer => not warns_of_noon(trip, offer)) is some(heeded) {
    trip = taken(trip, heeded)
  }

  expect trail.of(trip) == "13111113111313111121111"
  expect (trip.phase, trip.load, trip.now) == (Phase.home, 11, 599)
}

test "a player who takes any card but a warned one always gets home" (seed: u64, morning: Morning) {
  set_time_limit(120s)
  var rng = random.new(seed), trip = Journey(sahara.on(morning))
  while not trip.is_over() {
    heeded = trip.offers().filter(offer => not warns_of_noon(trip, offer))
    expect not heeded.is_empty()
    trip = taken(trip, heeded[rng.below(heeded.size)])
  }

  expect trip.phase == :home
}
