import codec
import sha256
import ./wandering

test "a journey comes back the same from its digits, at every turn" (seed: u64, morning: Morning) {
  set_time_limit(120s)
  moments = wandering.moments(seed, morning: morning)
  whole = wandering.end_of(moments)
  for turn, trip in moments {
    heading = if morning == 1 { "" } else { "{morning}-" }
    expect of(trip).strip_prefix(heading)?.size == turn and follow(of(trip)) == trip
    expect rewind(whole, turn) == trip
    expect (follow_to_end(of(trip)) is none) == (turn < moments.size - 1)
  }

  expect follow_to_end(of(whole)) == whole
}

test "only the digit of a choice that's on offer can come next in a trail" (
  seed: u64,
  morning: Morning,
  turn: u8,
) {
  set_time_limit(120s)
  moments = wandering.moments(seed, morning: morning)
  for trip in [moments[Int(turn) % moments.size], wandering.end_of(moments)] {
    for number in 0..=9 {
      expect (follow("{of(trip)}{number}") is not none) == (1 <= number <= trip.offers().size)
    }

    expect [" ", "/", ":", "a", "١"].all(stray => follow(of(trip) + stray) is none)
  }
}

// Digits carry no version, so saved journeys and shared links depend on the order of the offers and
// on every figure in the desert. If this fails, some of them now tell another story or none. They
// keep their meaning for good, so undo the change and leave the sum alone.
test "digits that have been saved or shared still mean the same journey" {
  set_time_limit(120s)
  var history = ""
  for seed in 0..600 {
    for trip in wandering.moments(u64(seed)) {
      history.add("{of(trip)} {trip.now} {trip.stop} {trip.load} {trip.has_kept_word(trip.stop)}")
      history.add(" {trip.return_scene()?.omen.name else "no scene"}\n")
    }
  }

  expect codec.hex(sha256.sha256(history)[..8]) == "36cfc9ada5ce488b"
}

// The same holds for every other morning, from the day that they were added.
test "each morning's digits still mean the same journey" {
  set_time_limit(120s)
  var history = ""
  for morning in 2..=330 {
    for seed in 0..4 {
      for trip in wandering.moments(u64(morning * 4 + seed), morning: morning) {
        history.add("{of(trip)} {trip.now} {trip.stop} {trip.load} {trip.has_kept_word(trip.stop)}")
        history.add(" {trip.return_scene()?.omen.name else "no scene"}\n")
      }
    }
  }

  expect codec.hex(sha256.sha256(history)[..8]) == "a6b52377ae75e1d2"
}

test "a morning is written in just one way, though morning 1 may be left out" {
  expect follow("1-1312").map(of) == "1312" and follow("1-").map(of) == ""
  expect ["2-", "10-11", "330-1"].all(trail => follow(trail).map(of) == trail)
  for heading in [
    "-", "0-", "01-", "02-", "331-", "+2-", "-2-", " 2-", "2 -", "2.0-", "2--", "1-1-", "2–", "٢-",
    "18446744073709551618-",
  ] {
    expect follow("{heading}1") is none
  }
}
