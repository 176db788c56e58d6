// Where noon caught her, for the picture, the chart and the saga's words.
import ./journey { Journey }
import ./sun { noon }

// A road from the journey's stop, which noon cut short. `seconds_run` is 0 if she chose it on the
// stroke of noon, and so never set out.
pub data LastRoad { to: Int, seconds: Int, seconds_run: Int }

// This is none unless noon caught her during a road or a shortcut.
pub fn of(trip: Journey) -> LastRoad? {
  if trip.phase != :caught { return none }
  step = trip.steps[trip.steps.size - 1]
  to = trip.destination(step.offer.choice)
  if to == trip.stop { return none }
  LastRoad { to, seconds: step.offer.seconds, seconds_run: noon - step.began }
}
