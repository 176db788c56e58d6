// Whether she can still get home. Sooner isn't always better, since a deed may not be ripe yet, and
// nor is lighter, since a crumb may buy a quick way past. So every run of choices is tried.
import ./desert { Gift }
import ./journey { Choice, Journey, Offer }
import ./prices
import ./sun { noon }

// The rule: some run of choices ends at the nest by noon.
pub spec fn exists(trip: Journey) -> Bool {
  decreases max(noon + 1 - trip.now, 0)

  if trip.is_over() { return trip.phase == :home }
  any offer in trip.offers() { trip.after(offer) is some(next) and exists(next) }
}

pub spec fn exists_after(trip: Journey, offer: Offer) -> Bool {
  trip.after(offer) is some(next) and exists(next)
}

pub fn is_left(trip: Journey) -> Bool {
  claim result == exists(trip)

  if trip.is_over() { return trip.phase == :home }
  if not trip.is_homeward() {
    return trip.offers().any(offer => is_left_after(trip, offer))
  }

  here = Standing {
    stop: trip.stop,
    is_in_scene: trip.phase == :scene,
    now: trip.now,
    load: trip.load,
    loans: List.filled_by(trip.marks.size, i => if trip.has_kept_word(i + 1) {
      none
    } else {
      trip.marks[i].deed.gift
    }),
  }

  var lost = Set<Standing>()
  search(here, trip, edit lost)
}

pub fn is_left_after(trip: Journey, offer: Offer) -> Bool {
  claim result == exists_after(trip, offer)

  trip.after(offer) is some(next) and is_left(next)
}

// All that matters of a journey on the way home. Many runs of choices come to the same standing,
// which need be tried only once. `loans` has what she still holds from each place.
data Standing { stop: Int, is_in_scene: Bool, now: Int, load: Int, loans: List<Gift?> }

// Whether `trip` made the same way out as `start`, and now stands here.
spec fn Standing.describes(self, trip: Journey, start: Journey) -> Bool {
  trip.is_homeward()
    and identical(trip.desert, start.desert)
    and identical(trip.marks, start.marks)
    and @now == trip.now
    and if @now <= noon {
      @stop == trip.stop
        and @is_in_scene == (trip.phase != :road)
        and @load == trip.load
        and @loans.size == trip.marks.size
        and every i, mark in trip.marks {
          @loans[i] == if trip.has_kept_word(i + 1) { none } else { mark.deed.gift }
        }
    }
}

// Whether this is the answer for every journey that stands here.
spec fn Standing.has_answer(self, answer: Bool, start: Journey) -> Bool {
  every trip: Journey {
    if @describes(trip, start) { exists(trip) == answer }
  }
}

// `lost` has the standings that have been tried, and found to leave no way home.
fn search(here: Standing, start: Journey, edit lost: Set<Standing>) -> Bool {
  proved require every other in lost { other.has_answer(false, start) }
  claim every other in lost { other.has_answer(false, start) }
  claim here.has_answer(result, start)

  if here.now > noon or lost.has(here) { return false }
  if here.stop == 0 { return true }
  for at, choice in here.choices(start) {
    invariant every other in lost { other.has_answer(false, start) }
    invariant every trip: Journey {
      if here.describes(trip, start) {
        every tried in trip.offers()[..at] { not exists_after(trip, tried) }
      }
    }

    there = here.after(choice, start)
    is_found = search(there, start, edit lost)
    prove every trip: Journey {
      if here.describes(trip, start) { exists_after(trip, trip.offers()[at]) == is_found }
    } by {
      if here.describes(trip, start) {
        offer = trip.offers()[at]
        prove offer.choice == choice and trip.offers().has(offer)
        prove trip.after(offer) is some(next) and there.describes(next, start)
      }
    }

    if is_found { return true }
  }

  lost.add(here)
  false
}

fn Standing.choices(self, start: Journey) -> List<Choice> {
  proved require @now <= noon and @stop != 0
  claim every trip: Journey {
    if @describes(trip, start) { result == trip.offers().map(offer => offer.choice) }
  }

  if @is_in_scene {
    start.marks[@stop - 1].scene_choices(@now, @load)
  } else {
    journey.road_choices(@stop, start.marks, @load)
  }
}

fn Standing.after(self, choice: Choice, start: Journey) -> Standing {
  // A choice does the same to a standing as it does to a journey that stands there.
  claim every trip: Journey {
    every offer in trip.offers() {
      if @describes(trip, start) and offer.choice == choice {
        trip.after(offer) is some(next) and result.describes(next, start)
      }
    }
  }

  match choice {
    :reply(reply) => {
      var next = Standing { ..self, is_in_scene: false, now: @now + reply.seconds }
      next.load += reply.crumbs
      if reply.keeps_word { next.loans[@stop - 1] = none }
      next
    }
    :wait(seconds) => Standing { ..self, now: @now + seconds }
    :shed => Standing { ..self, now: @now + prices.shedding_seconds, load: @load - 1 }
    :run => @after_road(@stop - 1, start.desert.road_seconds, start)
    :cut(way) => @after_road(way.to, way.seconds, start)
    :act(_) | :lift(_) => panic("she has turned back")
  }
}

fn Standing.after_road(self, stop: Int, length: Int, start: Journey) -> Standing {
  weight = @load * start.desert.crumb_seconds
  pace = prices.pace_of(length, @now, weight, gift => @loans.has(gift))
  Standing { ..self, stop, is_in_scene: true, now: @now + pace.total() }
}
