import ./wandering

test "a journey comes back the same from its digits, at every turn" (seed: u64) {
  set_time_limit(120s)
  moments = wandering.moments(seed)
  whole = moments[moments.size - 1]
  for turn, trip in moments {
    expect of(trip).size == turn and follow(of(trip)) == trip
    expect rewind(whole, turn) == trip
    expect (follow_to_end(of(trip)) is none) == (turn < moments.size - 1)
  }

  expect follow_to_end(of(whole)) == whole
}

test "only the number of a card that's on offer can come next in a trail" (seed: u64, turn: u8) {
  set_time_limit(120s)
  moments = wandering.moments(seed)
  for trip in [moments[Int(turn) % moments.size], moments[moments.size - 1]] {
    for number in 0..=9 {
      expect (follow("{of(trip)}{number}") is not none) == (1 <= number <= trip.offers().size)
    }

    expect [" ", "/", ":", "a", "١"].all(stray => follow(of(trip) + stray) is none)
  }
}
