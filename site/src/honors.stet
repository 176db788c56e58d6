// What the browser keeps of her finished journeys: the names that she has earned, and the almanac.
import json { Json }
import storage
import ./almanac
import ./rules/journey { Journey }
import ./rules/saga { Name }
import ./trail

data Earned { names: List<Text> = [] }
Earned is Json

live saved_names = storage.slot("names", Earned {})

pub live names = @saved_names.value.names.filter_map(word => Name.from_name(word))

// This is kept as plain lines, since one slip in a JSON text would lose all of it.
live saved_almanac =
  storage.slot<Text>("almanac", "", from_text: text => some(text), to_text: text => text)

pub live records = almanac.read(@saved_almanac.value)

// The trail of this tab's last journey, if it was a new best. The same trail played again isn't.
live new_best = storage.slot("new_best", "", area: :tab)

// Whether this tab made the journey its morning's best, and nothing has beaten it since.
pub fn is_new_best(trip: Journey) -> Bool {
  @new_best.value == trail.of(trip)
    and @records.best.get(trip.desert.morning)?.trail == @new_best.value
}

// Takes note of a journey that has just ended.
pub fn award(trip: Journey) {
  remember(saga.name_earned(trip))
  record(trail.of(trip))
}

fn remember(name: Name) {
  @saved_names.change(earned => if not earned.names.has(name.name) { earned.names.push(name.name) })
}

fn record(line: Text) {
  entry = almanac.entry_for(line) else return
  is_best = @saved_almanac.change(saved => {
    var newest = almanac.read(saved)
    is_entered = newest.enter(entry)
    saved = newest.text()
    is_entered
  })

  @new_best.set(if is_best { line } else { "" })
}
