// The journey that's being played, and the pause in which each choice is acted out.
import browser
import storage
import ./honors
import ./kept_pages
import ./places/sahara
import ./rules/calendar { Morning }
import ./rules/journey { Choice, Journey, Offer }
import ./rules/layout
import ./trail

// Only the choices are saved. The rules play them again, so saved text can't bend a journey.
// Each tab has its own journey, and a new tab takes up the one that moved last.
live own_trail = storage.slot("own_trail", "", area: :tab, on.outside_change: catch_up())
live latest_trail = storage.slot("trail", "")

fn saved_journey() -> Journey {
  trail.follow(@own_trail.found else @latest_trail.value) else Journey(sahara.whole)
}

pub var trip = saved_journey()

// The game is drawn afresh when this changes, so that no picture or focus of the old journey stays.
pub var times_caught_up = 0

// This turn's cards as they lie. The page and the number keys both go by this list.
pub live cards = layout.cards(@trip)

// The journey as it was before the latest choice, and how much of that choice has been acted out.
pub var before = trail.rewind(@trip, @trip.steps.size - 1)
pub var progress = 1.0

// For someone who has asked for less motion, the picture cuts from scene to scene, and nothing
// sways.
pub var is_calm = Window.matches_media("(prefers-reduced-motion: reduce)")

pub live is_moving = @progress < 1.0

// The seconds that the page shows as gone, which catch up with the journey's as she moves.
pub live elapsed = F64(@before.now) + F64(@trip.now - @before.now) * @progress

// Nothing can be chosen while she moves, so a double click can't buy a choice whose cost is unread.
pub action choose(offer: Offer) {
  skip if running

  previous = @trip
  @trip.choose(offer) catch _ { return }
  @before = previous
  @progress = 0.0
  save()
  @latest_trail.set(trail.of(@trip))
  if @trip.is_over() { honors.award(@trip) }
  await act_out(if @is_calm { 500.0 } else { milliseconds_for(offer.choice) })
}

fn act_out(milliseconds: F64) {
  var last_frame = await Window.next_frame()
  while @progress < 1.0 {
    frame = await Window.next_frame()
    @progress = min(@progress + (frame - last_frame) / milliseconds, 1.0)
    last_frame = frame
  }
}

table milliseconds_for(choice: Choice) -> F64 {
  :run or :cut(_) => 2000.0
  :shed           => 600.0
  else            => 1400.0
}

// A tab has no journey of its own until it shows the game, which may be long after it opened a
// link.
pub fn take_up_journey() {
  if @own_trail.found is none { begin(saved_journey()) }
}

// Whether a new ant would cost this tab a journey, counting one that it has yet to take up.
pub fn is_under_way() -> Bool {
  in_hand = if @own_trail.found is none { saved_journey() } else { @trip }
  not in_hand.steps.is_empty() and not in_hand.is_over()
}

pub fn start_over() { start_on(@trip.desert.morning) }

pub fn start_on(morning: Morning) {
  // If the latest journey is another tab's, it isn't this one's to give up, once it has begun.
  next = Journey(sahara.on(morning))
  (given_up, fresh) = (trail.of(@trip), trail.of(next))
  @latest_trail.change(latest => if latest == given_up or not has_begun(latest) {
    latest = copy fresh
  })

  begin(next)
}

fn has_begun(saved: Str) -> Bool {
  trail.follow(saved) is some(found) and not found.steps.is_empty()
}

fn begin(take next: Journey) {
  choose.stop()
  @trip = next
  @before = trail.rewind(@trip, @trip.steps.size - 1)
  @progress = 1.0
  save()
}

// A browser keeps a page that's left, and Back or Forward brings it back as it was. By then another
// page of this tab may have saved a newer journey.
fn catch_up() {
  if @own_trail.found is none { return }
  begin(saved_journey())
  @times_caught_up += 1
}

fn save() {
  @own_trail.set(trail.of(@trip))
  if not @own_trail.has_failed { kept_pages.drop_all() }
}
