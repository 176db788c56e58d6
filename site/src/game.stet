// Which journey this tab shows, and when it's saved.
//
// A tab has no journey of its own until it first shows the game, which may be long after it opened
// a link. It then takes up the one that moved last in any tab. From then on, each change is saved
// at once as the tab's own. A move is also saved as the latest, for the next new tab to take up.
import storage
import ./honors
import ./kept_pages
import ./motion
import ./places/sahara
import ./rules/calendar { Morning }
import ./rules/journey { Journey, Offer }
import ./rules/layout
import ./trail

// Only the choices are saved. The rules play them again, so saved text can't bend a journey.
live own_trail = storage.slot("own_trail", "", area: :tab, on.outside_change: catch_up())
live latest_trail = storage.slot("trail", "")

live has_own_journey = @own_trail.found is not none

// The journey that this tab shows, or would show if it went to the game now.
fn in_hand() -> Journey {
  trail.follow(@own_trail.found else @latest_trail.value) else Journey(sahara.first_morning)
}

// The journey on the page, and the same as it was before its latest choice.
pub var trip = in_hand()
pub var before = trail.rewind(@trip, @trip.steps.size - 1)

// This turn's cards as they lie. The page and the number keys both go by this list.
pub live cards = layout.cards(@trip)

// The game is drawn afresh when this changes, so that no picture or focus of the old journey stays.
pub var times_caught_up = 0

// The page calls this whenever it goes to the game.
pub fn take_up_journey() {
  if not @has_own_journey { show(in_hand()) }
}

// Back or Forward may bring this page back after another page of the tab has saved a newer journey.
fn catch_up() {
  if not @has_own_journey { return }
  show(in_hand())
  @times_caught_up += 1
}

// Nothing can be chosen while she moves, so a double click can't buy a choice whose cost is unread.
pub fn choose(offer: Offer) {
  if motion.is_moving { return }
  previous = @trip
  @trip.choose(offer) catch _ { return }
  @before = previous
  save_as_own()
  @latest_trail.set(trail.of(@trip))
  if @trip.is_over() { honors.award(@trip) }
  motion.act_out(offer.choice)
}

// Whether a new ant would cost this tab a journey.
pub fn is_under_way() -> Bool {
  held = in_hand()
  not held.steps.is_empty() and not held.is_over()
}

pub fn start_over() { start_on(@trip.desert.morning) }

// A tab that has shown only a link takes up the journey in hand first. That makes it the one that's
// given up, so that no new tab brings it back.
pub fn start_from_link(morning: Morning) {
  take_up_journey()
  start_on(morning)
}

pub fn start_on(morning: Morning) {
  // If the latest journey is another tab's, it isn't this one's to give up, once it has begun.
  next = Journey(sahara.on(morning))
  (given_up, fresh) = (trail.of(@trip), trail.of(next))
  @latest_trail.change(latest => if latest == given_up or not has_begun(latest) {
    latest = copy fresh
  })

  show(next)
}

fn has_begun(saved: Str) -> Bool {
  trail.follow(saved) is some(found) and not found.steps.is_empty()
}

fn show(take next: Journey) {
  motion.cut_short()
  @trip = next
  @before = trail.rewind(@trip, @trip.steps.size - 1)
  save_as_own()
}

// If the save fails, a kept page may be the only one that has her journey, so none is dropped.
fn save_as_own() {
  @own_trail.set(trail.of(@trip))
  if not @own_trail.has_failed { kept_pages.drop_all() }
}
