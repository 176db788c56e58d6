// What a choice's card says, and where she's said to be. Every figure is read from the rules.
import ../places/sahara
import ../rules/desert { Deed, Desert, Reply, Seconds, Shortcut }
import ../rules/journey { Journey, Offer }
import ../rules/last_road
import ../rules/prices
import ../rules/sun { noon }
import ../rules/way_home

pub type Tone = plain | good | bad
pub data Note { text: Text, tone: Tone = :plain }
pub data Card { kind: Text, label: Text, hint: Text = "", notes: List<Note> = [] }

const caught_warning = Note { text: "Noon will catch her", tone: :bad }
const lost_warning = Note { text: "No way home after this", tone: :bad }

pub fn card(trip: Journey, offer: Offer) -> Card {
  // A card has a warning just when it leaves no way home.
  claim (result.notes.has(caught_warning) or result.notes.has(lost_warning))
    == not way_home.exists_after(trip, offer)

  // If noon comes during it, that's all that it says. Otherwise the warning comes first.
  claim if trip.now + offer.seconds > noon {
    result.notes == [caught_warning]
  } else if not way_home.exists_after(trip, offer) {
    result.notes.first() == lost_warning
  }

  var card = describe(trip, offer)
  after = trip.after(offer) else panic("a card is only made for an offer")
  if after.phase == :caught { return Card { ..card, notes: [caught_warning] } }
  if after.stop != trip.stop and after.return_scene() is some(scene) {
    tone: Tone = if scene.omen == :help { :good } else { :bad }
    card.notes.insert(0, Note { text: "She'll find {scene.omen.name} there", tone })
  }

  if is_too_poor_to_settle(after) {
    card.notes.push(Note { text: "Too few crumbs to keep her word", tone: :bad })
  }

  if not way_home.is_left(after) { card.notes.insert(0, lost_warning) }
  card
}

// A reply that would cost her last crumb isn't offered, and it may be the only honest one.
fn is_too_poor_to_settle(trip: Journey) -> Bool {
  trip.return_scene() is not none
    and trip.marks[trip.stop - 1].deed.verb.is_debt
    and not trip.offers().any(offer => offer.choice is :reply(reply) and reply.keeps_word)
}

fn describe(trip: Journey, offer: Offer) -> Card {
  match offer.choice {
    :act(deed) => Card {
      kind: deed.verb.label,
      label: deed.label,
      hint: deed.hint,
      notes: deed_notes(trip, deed),
    }
    :lift(burden) => Card {
      kind: "Carry",
      label: burden.label,
      hint: weight_hint(trip),
      notes: [crumb_note(burden.crumbs)],
    }
    :reply(reply) => Card { kind: "Act", label: reply.label, notes: reply_notes(trip, reply) }
    :wait(_) => Card {
      kind: "Wait",
      label: "Crouch in what shade is left",
      notes: [Note { text: "Until this ripens", tone: :good }],
    }
    :run => Card {
      kind: "Road",
      label: "Run to {sahara.the(trip.desert, trip.destination(:run))}",
      hint: pace_hint(trip, trip.desert.road_seconds),
    }
    :cut(way) => Card {
      kind: "Shortcut",
      label: "Take {way.name} to {sahara.the(trip.desert, way.to)}",
      hint: pace_hint(trip, way.seconds),
      notes: shortcut_notes(trip, way),
    }
    :shed => Card { kind: "Lighten", label: "Drop a crumb", notes: [crumb_note(-1)] }
  }
}

fn deed_notes(trip: Journey, deed: Deed) -> List<Note> {
  window = if deed.early.omen == :help {
    "up to {deed.spoils - 1}"
  } else {
    "{deed.ripens}–{deed.spoils - 1}"
  }

  var notes: List<Note> = [Note { text: "Help if she's back {window} s later", tone: :good }]
  if deed.gift is some(gift) { notes.push(Note { text: gift.effect }) }
  if deed.shortcut is some(way) {
    (from, to) = (sahara.the(trip.desert, way.from), sahara.the(trip.desert, way.to))
    notes.push(Note { text: "Shortcut from {from} to {to}" })
  }

  notes
}

fn reply_notes(trip: Journey, reply: Reply) -> List<Note> {
  deed = trip.marks[trip.stop - 1].deed
  var notes = List<Note>()
  if reply.crumbs != 0 { notes.push(crumb_note(reply.crumbs)) }
  if reply.keeps_word {
    notes.push(Note { text: "Keeps her word", tone: :good })
    if deed.gift is some(gift) {
      notes.push(Note { text: "Gives up the {gift.label.lower_ascii()}" })
    }
  } else if deed.verb.is_debt {
    notes.push(Note { text: "Breaks her word", tone: :bad })
  }

  notes
}

fn shortcut_notes(trip: Journey, way: Shortcut) -> List<Note> {
  var notes = List<Note>()
  for stop in reverse way.to + 1..way.from {
    notes.push(
      if trip.marks[stop - 1].deed.verb.is_debt {
        Note { text: "Skips {sahara.the(trip.desert, stop)}, and breaks her word", tone: :bad }
      } else {
        Note { text: "Skips {sahara.the(trip.desert, stop)}" }
      }
    )
  }

  notes
}

fn crumb_note(crumbs: Int) -> Note {
  amount = crumbs.abs().with_noun("crumb", "crumbs")
  if crumbs > 0 {
    Note { text: "+{amount}", tone: :good }
  } else {
    Note { text: "−{amount}", tone: :bad }
  }
}

fn weight_hint(trip: Journey) -> Text {
  seconds = trip.desert.crumb_seconds
  if not trip.holds(:sling) { return "Each crumb adds {seconds} s to every road home." }
  "Each crumb adds {F64(seconds) / 2.0} s to a road while she has the sling, and then {seconds} s."
}

fn pace_hint(trip: Journey, length: Seconds) -> Text {
  pace = prices.pace(trip, length)
  var hint = "{pace.running} s of running"
  if pace.glare > 0 { hint.add(" + {pace.glare} s of glare") }
  if pace.load > 0 { hint.add(" + {pace.load} s of load") }
  hint
}

// She's at a stop, unless noon caught her after she'd set out on a road.
pub fn whereabouts(trip: Journey) -> Text {
  if last_road.of(trip) is some(road) and road.seconds_run > 0 {
    return "between {sahara.the(trip.desert, trip.stop)} and {sahara.the(trip.desert, road.to)}"
  }

  "at {sahara.the(trip.desert, trip.stop)}"
}

pub fn dateline(desert: Desert) -> Text { "Morning {desert.morning} · {desert.weather().label}" }
