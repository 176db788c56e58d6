// Works out where everything stands in the picture, partway from one state of a journey to the
// next.
import ../rules/calendar { Weather }
import ../rules/desert { Burden, Gift, Landmark, Season, Verb }
import ../rules/journey { Journey }
import ../rules/last_road
import ../rules/sun { noon }
import ./brush { ease, mix }

pub const stop_spacing = 1100.0

// Which moment in a deed's story is drawn.
pub type Occasion =
  | just_done          // She has yet to turn back, and it has yet to ripen.
  | returning(Season)  // It's as she finds it, or would find it, on coming back in this season.
  | unmet(Season)      // She never came back, and the verse for that tells of this season.

// How a place looks, which follows from the deed that was done there and how it has ripened.
pub data Look {
  verb: Verb? = none,  // This is none until a deed is done there.
  done: F64 = 1.0,     // This rises from 0 to 1 while the deed is being done.
  occasion: Occasion = :just_done,
  is_gathered: Bool = false,
  is_settled: Bool = false,
}

// A deed that's just done is in no season yet, so `:early` only ever means too soon.
pub fn Look.season(self) -> Season? {
  match @occasion {
    :just_done => none
    :returning(season) | :unmet(season) => season
  }
}

pub fn Look.is_in(self, verb: Verb, season: Season) -> Bool {
  @verb == verb and @season() == season
}

// Most deeds look the same when they're just done as when she's back too soon.
pub fn Look.is_unripe(self) -> Bool { @season() is none | some(:early) }

pub fn Look.amount(self, verb: Verb) -> F64 {
  if @verb == verb { @done } else { 0.0 }
}

pub fn Look.is_owed(self, verb: Verb) -> Bool { @verb == verb and not @is_settled }

pub data Ant {
  x: F64,
  facing: F64 = 1.0,
  opacity: F64 = 1.0,
  burden: Burden? = none,
  load: Int = 0,
  gifts: List<Gift> = [],
}

pub data Shot {
  camera: F64,
  seconds: F64,
  weather: Weather,
  landmarks: List<Landmark>,
  looks: List<Look>,
  ant: Ant,
  blaze: F64 = 0.0,
}

pub fn shot(before: Journey, after: Journey, progress: F64) -> Shot {
  seconds = min(mix(F64(before.now), F64(after.now), progress), F64(noon))
  shown = if progress < 0.5 { before } else { after }
  (camera, x) = goal(before, after)
  is_cutting = after.steps.last()?.offer.choice is some(:cut(_))
  Shot {
    camera: mix(center(before.stop), camera, ease(progress)),
    seconds,
    weather: after.desert.weather(),
    landmarks: after.desert.places.map(place => place.landmark),
    looks: List.filled_by(after.desert.places.size, i => Look {
      ..look(shown, after, i + 1, seconds.to_int_clamped(0, noon)),
      done: if i < before.marks.size { 1.0 } else { ease(progress) },
    }),
    ant: Ant {
      x: mix(standing(before), x, ease(progress)),
      facing: if shown.is_homeward() { -1.0 } else { 1.0 },
      opacity: if is_cutting { ease((progress - 0.5).abs() * 8.0 - 2.5) } else { 1.0 },
      burden: shown.burden,
      load: shown.load,
      gifts: Gift.all.filter(gift => shown.holds(gift)),
    },
    blaze: if after.phase == :caught { progress } else { 0.0 },
  }
}

// Once she has met a place on the way home, it stays as she found it.
fn look(shown: Journey, after: Journey, stop: Int, now: Int) -> Look {
  mark = after.marks.get(stop - 1) else return Look {}
  visit = shown.visit_to(stop)
  season = mark.season_at(visit?.met_at else now)
  Look {
    verb: mark.deed.verb,
    occasion: if season == :early and not shown.is_homeward() {
      :just_done
    } else {
      :returning(season)
    },
    is_gathered: (visit?.reply?.crumbs else 0) > 0,
    is_settled: shown.has_kept_word(stop),
  }
}

pub fn center(stop: Int) -> F64 { F64(stop) * stop_spacing }

// Where the camera and the ant end up. If noon catches her on a road, that's partway along it.
fn goal(before: Journey, after: Journey) -> (F64, F64) {
  if after.phase != :caught { return (center(after.stop), standing(after)) }
  road = last_road.of(after) else return (center(before.stop), standing(before))
  x = mix(standing(before), center(road.to) + 240.0, F64(road.seconds_run) / F64(road.seconds))
  (x, x)
}

fn standing(trip: Journey) -> F64 {
  offset = if trip.stop == 0 {
    if trip.phase == :home { 90.0 } else { 190.0 }
  } else if trip.stop == trip.desert.far_end() {
    if trip.phase == :scene { -250.0 } else { -200.0 }
  } else if trip.is_homeward() {
    if trip.phase == :scene { 240.0 } else { -240.0 }
  } else {
    if trip.phase == :scene { -250.0 } else { -185.0 }
  }

  center(trip.stop) + offset
}
