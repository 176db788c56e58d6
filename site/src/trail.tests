import codec
import sha256
import ./wandering

test "a journey comes back the same from its digits, at every turn" (seed: u64) {
  set_time_limit(120s)
  moments = wandering.moments(seed)
  whole = moments[moments.size - 1]
  for turn, trip in moments {
    expect of(trip).size == turn and follow(of(trip)) == trip
    expect rewind(whole, turn) == trip
    expect (follow_to_end(of(trip)) is none) == (turn < moments.size - 1)
  }

  expect follow_to_end(of(whole)) == whole
}

test "only the number of a card that's on offer can come next in a trail" (seed: u64, turn: u8) {
  set_time_limit(120s)
  moments = wandering.moments(seed)
  for trip in [moments[Int(turn) % moments.size], moments[moments.size - 1]] {
    for number in 0..=9 {
      expect (follow("{of(trip)}{number}") is not none) == (1 <= number <= trip.offers().size)
    }

    expect [" ", "/", ":", "a", "١"].all(stray => follow(of(trip) + stray) is none)
  }
}

// Digits carry no version, so saved journeys and shared links depend on the order of the cards and
// on every figure in the desert. If this fails, some of them now tell another story or none. They
// keep their meaning for good, so undo the change and leave the sum alone.
test "digits that have been saved or shared still mean the same journey" {
  set_time_limit(120s)
  var history = ""
  for seed in 0..600 {
    for trip in wandering.moments(u64(seed)) {
      history.add("{of(trip)} {trip.now} {trip.stop} {trip.load} {trip.has_kept_word(trip.stop)}")
      history.add(" {trip.return_scene()?.omen.name else "no scene"}\n")
    }
  }

  expect codec.hex(sha256.sha256(history)[..8]) == "36cfc9ada5ce488b"
}
