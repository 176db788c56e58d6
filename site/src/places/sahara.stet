// The desert that the page plays in.
import ../rules/calendar { Morning, Weather }
import ../rules/desert { Burden, Couplet, Deed, Desert, Place, Shortcut }
import ./bottle
import ./cairn
import ./dune
import ./pit
import ./skull
import ./thistle

// The wind makes all the other mornings from this one.
pub const first_morning = Desert {
  places: [thistle.place, pit.place, dune.place, skull.place, cairn.place, bottle.place],
  road_seconds: 20,
  crumb_seconds: 3,
  burdens: [
    Burden {
      piece: :wing,
      label: "Snip off a wing",
      seconds: 8,
      crumbs: 2,
      verse: [
        "She takes one wing, a window made of light,",
        "and turns for home, and holds her window tight.",
      ],
    },
    Burden {
      piece: :haunch,
      label: "Saw off a haunch",
      seconds: 20,
      crumbs: 5,
      verse: [
        "She saws the leg that leapt across the sea,",
        "and turns for home, and buckles at the knee.",
      ],
    },
    Burden {
      piece: :head,
      label: "Take the head of the prince",
      seconds: 36,
      crumbs: 9,
      verse: [
        "She takes the head, horns, helmet, eyes and all,",
        "and turns for home, magnificent and small.",
      ],
    },
  ],
}

// The same places, in words that are true wherever they lie.
const reworded = Desert {
  ..first_morning,
  places: [thistle.anywhere, pit.place, dune.anywhere, skull.place, cairn.place, bottle.anywhere],
}

pub fn on(morning: Morning) -> Desert {
  claim result.morning == morning

  // So no turn has a tenth card, whose number would take two digits.
  claim result.fits_turns_of(9)

  order = calendar.order(morning)
  unmoved = if morning == 1 { first_morning.places } else { reworded.places }
  places = List.filled_by(
    first_morning.places.size,
    i => blown(unmoved[order[i] - 1], i + 1 - order[i], calendar.weather(morning)),
  )

  Desert { ..first_morning, morning, places }
}

// She's back this much sooner at a place that's one stop farther out.
const seconds_a_stop = 70

// The place, so many stops farther out, with the deeds that the weather allows.
fn blown(place: Place, stops: Int, weather: Weather) -> Place {
  allowed = place.deeds.filter(deed => weather.forbids != deed.verb)
  Place {
    ..place,
    deeds: allowed.map(deed => Deed {
      ..deed,
      ripens: deed.ripens - stops * seconds_a_stop,
      spoils: deed.spoils - stops * seconds_a_stop,
      shortcut: deed.shortcut.map(way => Shortcut {
        ..way,
        from: way.from + stops,
        to: way.to + stops,
      }),
    }),
  }
}

pub const setting_out: List<Couplet> = [
  ["The sand grows hot. The hunters slink away.", "Ten minutes: that is all an ant calls day."],
  ["She buckles on her coat of silver hair,", "and steps into the white, enormous air."],
]

pub const far_end: Couplet = [
  "And here, where all the tracks there are run out,",
  "a locust lies, a prince brought down by drought.",
]

pub const welcome: Couplet = [
  "The gate! The dark! Her sisters, row on row,",
  "reach up to draw her to the cool below.",
]

pub const elegy: Couplet = [
  "The sun stands still. The last thin shadow goes.",
  "One grain is silver, where the hot wind blows.",
]

pub fn name_of(desert: Desert, stop: Int) -> Str {
  if stop == 0 { return "The Nest" }
  if stop == desert.far_end() { "The Fallen Locust" } else { desert.places[stop - 1].name }
}

// The name as it's written in the middle of a sentence.
pub fn the(desert: Desert, stop: Int) -> Text { name_of(desert, stop).replace("The ", "the ") }
