// What a desert is made of. The journey's rules hold for any desert, and places/ has the real one.
import ./calendar { Morning, Weather }

pub type Couplet = [Text; 2]

// Nothing is free, and nothing takes the whole morning.
pub type Seconds = Int where 1 <= it <= 600

// Food is counted in crumbs. A negative number is food that she gives up.
pub type Crumbs = Int where -99 <= it <= 99

// Stops are numbered outward: the nest is 0, then come the places, and the far end is last.
pub type Stop = Int where 0 <= it <= 99

pub table Verb | label: Str        | is_debt: Bool {
  topple       | "Topple"          | false
  borrow       | "Borrow"          | true
  promise      | "Promise"         | true
  leave        | "Leave for later" | false
}

// A borrowed thing, which helps until she gives it back.
pub table Gift | label: Str    | effect: Str {
  parasol      | "Thistledown" | "No glare on any road"
  dew          | "Dewdrop"     | "Every road is 4 s quicker"
  sling        | "Silk sling"  | "Her load weighs half"
  blade        | "Glass blade" | "Halves her time at the locust"
}

pub type Landmark = thistle | pit | dune | skull | cairn | bottle
pub type Piece = wing | haunch | head
pub type Season = early | ripe | late
pub type Omen = help | trouble

// One way through a return scene.
pub data Reply {
  label: Text,
  seconds: Seconds,
  crumbs: Crumbs = 0,
  keeps_word: Bool = false,
  verse: Couplet,
}

// The last reply never asks for food, so an ant with none to spare can still get past.
pub data Scene { omen: Omen, verse: Couplet, replies: List<Reply> }
  where 0 < replies.size < 99 and replies[replies.size - 1].crumbs >= 0

// A way home that passes by at least one place.
pub data Shortcut { name: Text, from: Stop, to: Stop, seconds: Seconds } where to + 1 < from

// Something to do on the way out, with all that can come of it. `ripens` and `spoils` are counted
// from the moment that the deed is finished.
pub data Deed {
  verb: Verb,
  label: Text,
  hint: Text,
  seconds: Seconds,
  gift: Gift? = none,
  shortcut: Shortcut? = none,
  verse: Couplet,
  ripens: Seconds,
  spoils: Seconds,
  early: Scene,
  ripe: Scene,
  late: Scene,
  unmet: Couplet,        // This is sung if she never comes back this way.
  unmet_season: Season,  // That verse's picture is of this season, whenever the journey ended.
} where ripens < spoils

pub data Place { landmark: Landmark, name: Text, verse: Couplet, deeds: List<Deed> }
  where deeds.size > 0

// A piece of the locust, which she cuts off and carries home.
pub data Burden { piece: Piece, label: Text, seconds: Seconds, crumbs: Crumbs, verse: Couplet }
  where crumbs > 0

pub data Desert {
  morning: Morning = 1,
  places: List<Place>,
  burdens: List<Burden>,
  road_seconds: Seconds,   // This is the run from one stop to the next, unladen and in the shade.
  crumb_seconds: Seconds,  // Each crumb that she carries adds this to a road.
} where places.size < 99 and burdens.size > 0

pub fn Desert.weather(self) -> Weather { calendar.weather(@morning) }

pub fn Desert.far_end(self) -> Stop { @places.size + 1 }

// Whether the desert is too small for a turn to have more than `most` choices. A scene adds a wait
// to its replies, and a road adds the plain run and a dropped crumb to a shortcut from each place.
pub fn Desert.fits_turns_of(self, most: Int) -> Bool {
  @burdens.size <= most
    and @places.size + 2 <= most
    and @places.all(
      place => place.deeds.size <= most and place.deeds.all(deed => deed.most_replies() < most)
    )
}

fn Deed.most_replies(self) -> Int {
  max(@early.replies.size, max(@ripe.replies.size, @late.replies.size))
}

pub fn Deed.season(self, age: Int) -> Season {
  claim (result == :early) == (age < @ripens)
  claim (result == :late) == (age >= @spoils)

  if age < @ripens { :early } else if age < @spoils { :ripe } else { :late }
}

pub fn Deed.scene(self, season: Season) -> read Scene {
  match season {
    :early => @early
    :ripe => @ripe
    :late => @late
  }
}

// Whether the deed's next season begins in just `wait` seconds, and is help.
pub spec fn Deed.next_turns_to_help(self, age: Int, wait: Int) -> Bool {
  if age < @ripens {
    age + wait == @ripens and @ripe.omen == :help
  } else {
    age < @spoils and age + wait == @spoils and @late.omen == :help
  }
}

// How long until the deed next turns, if it turns into help.
pub fn Deed.seconds_until_help(self, age: Size) -> Seconds? {
  claim every wait: Int {
    (result is some(seconds) and seconds == wait) == @next_turns_to_help(age, wait)
  }

  claim if result is some(wait) {
    @scene(@season(age + wait)).omen == :help and @season(age + wait - 1) != @season(age + wait)
  }

  match @season(age) {
    :early if @ripe.omen == :help => @ripens - age
    :ripe if @late.omen == :help => @spoils - age
    else => none
  }
}
