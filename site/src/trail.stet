// A trail is a journey written down: its morning, a dash, and a digit for each choice. That counts
// from 1 among the turn's offers, and needn't be the number on the card, since a place's are
// sorted. Morning 1's has only the digits, as it did before there were other mornings.
import ./places/sahara
import ./rules/calendar { Morning }
import ./rules/journey { Journey }
import ./rules/replaying

pub fn of(trip: Journey) -> Text {
  if trip.desert.morning == 1 { digits_of(trip) } else { "{trip.desert.morning}-{digits_of(trip)}" }
}

fn digits_of(trip: Journey) -> Text {
  claim if trip.desert.fits_turns_of(9) { picks_in(result) == trip.picks() }

  var digits = ""
  for step in trip.steps { digits.add("{step.pick + 1}") }
  digits
}

fn picks_in(digits: Str) -> List<Int> { digits.bytes.map(digit => Int(digit) - Int('1')) }

// The trail's morning and its digits.
fn parts(trail: Str) -> (Morning, Str)? {
  (number, some(digits)) = trail.cut('-') else return (1, trail)
  morning = try Morning.of(try number.to_int())
  if number == "{morning}" { (morning, digits) } else { none }
}

// This is none unless every card was really on offer.
pub fn follow(trail: Str) -> Journey? {
  (morning, digits) = try parts(trail)
  replaying.replay(sahara.on(morning), picks_in(digits))
}

pub fn follow_to_end(trail: Str) -> Journey? {
  trip = try follow(trail)
  if trip.is_over() { trip } else { none }
}

// With `comes_back_the_same`, this covers every journey through the Sahara, on every morning.
pub proof fn reads_back(trip: Journey) {
  require trip.desert.fits_turns_of(9)
  claim if of(trip) returns written and follow(written) returns found {
    identical(found, replaying.replayed(sahara.on(trip.desert.morning), trip.picks()))
  }

  prove every byte in digits_of(trip).bytes { byte != '-' }
  prove parts(of(trip)) is some((morning, digits))
    and morning == trip.desert.morning
    and digits == digits_of(trip)
}

// The journey as it was after its first few steps.
pub fn rewind(trip: Journey, steps: Int) -> Journey {
  picks = trip.steps[..max(steps, 0)].map(step => step.pick)
  replaying.replay(trip.desert, picks) else panic("the start of a journey is a journey")
}

expect follow("1312").map(of) == "1312"
expect follow("1312").map(trip => of(rewind(trip, 3))) == "131"
expect ["2", "14", "10", "1x", "1é"].all(trail => follow(trail) is none)
