// A desert of three places, with round numbers that can be added up by hand.
import ./desert { Burden, Couplet, Deed, Desert, Place, Reply, Scene, Shortcut, Verb }
import ./journey { Journey }
import ./replaying { replay }

fn sung(words: Str) -> Couplet { ["{words} 1", "{words} 2"] }

fn reply(label: Str) -> Reply { Reply { label, seconds: 20, verse: sung(label) } }

// It takes 10 s, and is help from 100 s to 200 s later.
pub fn toy_deed(verb: Verb) -> Deed {
  pay = Reply { ..reply("pay"), seconds: 5, crumbs: -2, keeps_word: true }
  gather = Reply { ..reply("gather"), seconds: 5, crumbs: 3, keeps_word: true }
  Deed {
    verb,
    label: verb.name,
    hint: "",
    seconds: 10,
    verse: sung(verb.name),
    ripens: 100,
    spoils: 200,
    early: Scene { omen: :trouble, verse: sung("early"), replies: [pay, reply("pass")] },
    ripe: Scene { omen: :help, verse: sung("ripe"), replies: [gather, reply("pass")] },
    late: Scene { omen: :trouble, verse: sung("late"), replies: [reply("pass")] },
    unmet: sung("unmet"),
    unmet_season: :late,
  }
}

pub fn toy_desert() -> Desert {
  tunnel = Shortcut { name: "tunnel", from: 3, to: 1, seconds: 20 }
  Desert {
    places: [
      place("first", [toy_deed(:leave), Deed { ..toy_deed(:topple), shortcut: tunnel }]),
      place("second", [toy_deed(:promise), Deed { ..toy_deed(:borrow), gift: :sling }]),
      place("third", [toy_deed(:leave), Deed { ..toy_deed(:borrow), gift: :blade }]),
    ],
    road_seconds: 14,
    crumb_seconds: 2,
    burdens: [
      Burden { piece: :wing, label: "light", seconds: 10, crumbs: 2, verse: sung("light") },
      Burden { piece: :head, label: "heavy", seconds: 30, crumbs: 45, verse: sung("heavy") },
    ],
  }
}

fn place(name: Str, deeds: List<Deed>) -> Place {
  Place { landmark: :thistle, name, verse: sung(name), deeds }
}

// A pick is a position among its turn's offers, counted from 0.
pub fn played(picks: [Int]) -> Journey {
  replay(toy_desert(), picks) else panic("a pick isn't offered")
}

pub fn costs(trip: Journey) -> List<Int> { trip.offers().map(offer => offer.seconds) }

// These picks reach the far end at 87 s, having left marks at 24, 48 and 72 s.
pub const plain: List<Int> = [0, 0, 0, 0, 0, 0, 0]
pub const with_tunnel: List<Int> = [0, 1, 0, 0, 0, 0, 0]
pub const with_gifts: List<Int> = [0, 0, 0, 1, 0, 1, 0]
