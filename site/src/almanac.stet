// The best homecoming of each morning. It's saved as their trails, one to a line, and each is
// played again when it's read. So saved text can't claim a score, and damage costs only its own
// line.
import ./rules/calendar { Morning }
import ./rules/saga { Name }
import ./rules/sun { noon }
import ./trail

pub type Entry {
  pub readonly trail: Text,
  pub readonly morning: Morning,
  pub readonly name: Name,
  pub readonly crumbs: Int,
  pub readonly spare: Int,
}
  // An entry is a real homecoming of its morning, and its figures are that journey's.
  claim trail.follow(@trail) is some(trip)
    and trip.phase == :home
    and @morning == trip.desert.morning
    and @name == saga.name_earned(trip)
    and @crumbs == trip.load
    and @spare == 600 - trip.now

pub fn entry_for(line: Str) -> Entry? {
  claim (result is not none) == (trail.follow(line) is some(trip) and trip.phase == :home)
  claim if result is some(entry) { entry.trail == line }

  trip = try trail.follow(line)
  if trip.phase != :home { return none }
  Entry {
    trail: line,
    morning: trip.desert.morning,
    name: saga.name_earned(trip),
    crumbs: trip.load,
    spare: noon - trip.now,
  }
}

pub type Almanac { pub readonly best: Map<Morning, Entry> = Map() }
  claim every morning, entry in @best { entry.morning == morning }

spec fn Almanac.has_as_good_as(self, entry: Entry) -> Bool {
  @best.get(entry.morning) is some(held)
    and (held.crumbs > entry.crumbs or (held.crumbs == entry.crumbs and held.spare >= entry.spare))
}

// Returns whether the entry is a new best.
pub fn Almanac.enter(edit self, entry: Entry) -> Bool {
  claim result == match (old @best).get(entry.morning) {
    none => true
    some(held) =>
      entry.crumbs > held.crumbs or (entry.crumbs == held.crumbs and entry.spare > held.spare)
  }

  claim if result { @best.get(entry.morning) == entry } else { identical(self, old self) }
  claim every morning: Morning {
    morning == entry.morning or @best.get(morning) == (old @best).get(morning)
  }

  // No morning's record is ever lost, or made worse.
  claim every _, held in old @best { @has_as_good_as(held) }

  if @best.get(entry.morning) is some(held)
      and (entry.crumbs, entry.spare) <= (held.crumbs, held.spare) {
    return false
  }

  @best[entry.morning] = entry
  true
}

pub fn Almanac.by_morning(self) -> List<Entry> { @best.values().sorted_by(entry => entry.morning) }

pub fn Almanac.text(self) -> Text { @by_morning().map(entry => entry.trail).join("\n") }

pub fn read(saved: Str) -> Almanac {
  // Whatever is on the other lines, a homecoming that's saved is kept, or else one as good is.
  claim every line in saved.lines() {
    if entry_for(line) is some(entry) { result.has_as_good_as(entry) }
  }

  // It has nothing that wasn't saved.
  claim every _, entry in result.best { saved.lines().any(line => line == entry.trail) }

  var almanac = Almanac {}
  for line in saved.lines() {
    if entry_for(line) is some(entry) { _ = almanac.enter(entry) }
  }

  almanac
}
