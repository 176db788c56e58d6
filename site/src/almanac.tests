import random
import ./known_trails { caught_by_noon, eight, home_by_tunnel, nearly_home, nine, quicker, tie }
import ./rules/journey { Journey }
import ./wandering

fn figures(line: Str) -> (Int, Text, Int, Int)? {
  entry = try entry_for(line)
  (entry.morning, entry.name.title, entry.crumbs, entry.spare)
}

expect figures(quicker) == (2, "the Slippery", 9, 49)
expect [eight, nine, tie].map(line => entry_for(line)?.spare) == [70, 42, 49]

test "an elegy, an unfinished journey and another morning's digits aren't entries" {
  for line in [caught_by_noon, "2-1", "2-", "", "2-{nearly_home}1"] {
    expect entry_for(line) is none
  }
}

test "crumbs come first, then seconds, and a tie keeps the older" {
  var almanac = read("")
  answers = [eight, nine, quicker, tie, eight, quicker].map(
    line => almanac.enter(entry_for(line) else panic("not a homecoming"))
  )
  expect answers == [true, true, true, false, false, false] and almanac.text() == quicker
}

test "saved and read back after each journey, it has the first of each morning's best" (seed: u64) {
  set_time_limit(120s)
  var rng = random.new(seed), saved = "", homecomings = List<Journey>()
  for _ in 0..12 {
    trip = wandering.finished(u64(rng.below(1000)), morning: [1, 2, 10, 330][rng.below(4)])
    var almanac = read(saved)
    if entry_for(trail.of(trip)) is some(entry) { _ = almanac.enter(entry) }
    saved = almanac.text()
    if trip.phase == :home { homecomings.push(trip) }
  }

  ranked = homecomings.sorted_by(trip => (trip.desert.morning, -trip.load, trip.now))
  firsts = [1, 2, 10, 330].filter_map(
    morning => ranked
      .first_where(trip => trip.desert.morning == morning)
      .map(trip => trail.of(trip))
  )
  expect read(saved).by_morning().map(entry => entry.trail) == firsts
}

test "whatever a damaged line holds, the others stay" (damage: Text, cut: u8) {
  (first, last) = ("{nearly_home}1", home_by_tunnel)
  damaged = quicker[..Int(cut) % quicker.size] + "?" + damage.replace("\n", "")
  expect read("{last}\n{damaged}\n{first}").text() == "{first}\n{last}"
}

test "of two lines for one morning, the better is kept, or else the earlier" {
  expect read("{quicker}\n{nine}\n{tie}").text() == quicker
  expect read("{nine}\n{tie}\n{quicker}").text() == tie
}
