import random
import ./rules/journey { Journey }
import ./wandering

const eight = "2-1112121111121312221212111"
const nine = "2-11121211121213212111222121"
const quicker = "2-11111212111213122112111221"
const tie = "2-12121111111212112321211121"

fn figures(line: Str) -> (Int, Text, Int, Int)? {
  entry = try entry_for(line)
  (entry.morning, entry.name.title, entry.crumbs, entry.spare)
}

expect figures(quicker) == (2, "the Slippery", 9, 49)
expect [eight, nine, tie].map(line => entry_for(line)?.spare) == [70, 42, 49]

test "an elegy, an unfinished journey and another morning's digits aren't entries" {
  for line in ["111111121111131221121", "2-1", "2-", "", "2-1313131112121311111111211"] {
    expect entry_for(line) is none
  }
}

test "crumbs come first, then seconds, and a tie keeps the older" {
  var almanac = read("")
  answers = [eight, nine, quicker, tie, eight, quicker].map(
    line => almanac.enter(entry_for(line) else panic("not a homecoming"))
  )
  expect answers == [true, true, true, false, false, false] and almanac.text() == quicker
}

test "saved and read back after each journey, it has the first of each morning's best" (seed: u64) {
  set_time_limit(120s)
  var rng = random.new(seed), saved = "", homecomings = List<Journey>()
  for _ in 0..12 {
    moments = wandering.moments(u64(rng.below(1000)), morning: [1, 2, 10, 330][rng.below(4)])
    trip = moments[moments.size - 1]
    var almanac = read(saved)
    if entry_for(trail.of(trip)) is some(entry) { _ = almanac.enter(entry) }
    saved = almanac.text()
    if trip.phase == :home { homecomings.push(trip) }
  }

  ranked = homecomings.sorted_by(trip => (trip.desert.morning, -trip.load, trip.now))
  firsts = [1, 2, 10, 330].filter_map(
    morning => ranked
      .first_where(trip => trip.desert.morning == morning)
      .map(trip => trail.of(trip))
  )
  expect read(saved).by_morning().map(entry => entry.trail) == firsts
}

test "whatever a damaged line holds, the others stay" (damage: Text, cut: u8) {
  (first, last) = ("1313131112121311111111211", "4-121211121312111321211112")
  damaged = quicker[..Int(cut) % quicker.size] + "?" + damage.replace("\n", "")
  expect read("{last}\n{damaged}\n{first}").text() == "{first}\n{last}"
}

test "of two lines for one morning, the better is kept, or else the earlier" {
  expect read("{quicker}\n{nine}\n{tie}").text() == quicker
  expect read("{nine}\n{tie}\n{quicker}").text() == tie
}
