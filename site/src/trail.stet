// A trail is a journey written down, as the number on each card that was played.
import ./places/sahara
import ./rules/journey { Journey }

// So no turn has a tenth card, whose number would take two digits.
claim sahara.whole.fits_turns_of(9)

pub fn of(trip: Journey) -> Text {
  claim if trip.desert.fits_turns_of(9) { picks_in(result) == trip.picks() }

  var trail = ""
  for step in trip.steps { trail.add("{step.pick + 1}") }
  trail
}

fn picks_in(trail: Str) -> List<Int> { trail.bytes.map(digit => Int(digit) - Int('1')) }

// This is none unless every card was really on offer.
pub fn follow(trail: Str) -> Journey? { journey.replay(sahara.whole, picks_in(trail)) }

pub fn follow_to_end(trail: Str) -> Journey? {
  trip = try follow(trail)
  if trip.is_over() { trip } else { none }
}

// With `comes_back_the_same`, this covers every journey through the Sahara.
pub proof fn reads_back(trip: Journey) {
  require trip.desert.fits_turns_of(9)
  claim identical(follow(of(trip)), journey.replayed(sahara.whole, trip.picks()))
}

// The journey as it was after its first few steps.
pub fn rewind(trip: Journey, steps: Int) -> Journey {
  picks = trip.steps[..max(steps, 0)].map(step => step.pick)
  journey.replay(trip.desert, picks) else panic("the start of a journey is a journey")
}

expect follow("1312").map(of) == "1312"
expect follow("1312").map(trip => of(rewind(trip, 3))) == "131"
expect ["2", "14", "10", "1x", "1é"].all(trail => follow(trail) is none)
