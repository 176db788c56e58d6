import ../rules/desert { Deed, Place, Reply, Scene, Shortcut }

pub const place = Place {
  landmark: :dune,
  name: "The Beetle's Dune",
  verse: [
    "A beetle on a dune stands on her head",
    "to drink the fog, though all the fog has fled.",
  ],
  deeds: [topple, borrow, promise],
}

// After morning 1, the skull and the glass may not be what lies beyond.
pub const anywhere = Place {
  ..place,
  deeds: [
    topple,
    borrow,
    Deed {
      ..promise,
      ripe: Scene {
        ..promise.ripe,
        replies: [
          Reply { ..sing, verse: ["She sings the road, the sun, the fallen lord,", sing.verse[1]] },
          say_nothing,
        ],
      },
    },
  ],
}

const slog = Reply {
  label: "Slog up through the loose sand",
  seconds: 32,
  verse: [
    "Three steps ahead, and two steps sliding back,",
    "she writes a long complaint, and calls it track.",
  ],
}

const topple = Deed {
  verb: :topple,
  label: "Kick the crest down",
  hint: "The slide will leave a pass, until the wind builds the dune again.",
  seconds: 20,
  verse: [
    "She finds the grain on which the rest depend,",
    "and kicks. She hears a mountain range descend.",
  ],
  ripens: 280,
  spoils: 370,
  early: Scene {
    omen: :trouble,
    verse: ["The avalanche she started isn't done.", "The whole hill pours and hisses in the sun."],
    replies: [
      Reply {
        label: "Swim it, and lose a crumb",
        seconds: 12,
        crumbs: -1,
        verse: [
          "She swims the golden river to the shore.",
          "It keeps one crumb, and might have taken more.",
        ],
      },
      slog,
    ],
  },
  ripe: Scene {
    omen: :help,
    verse: [
      "The hill has opened, and the slide laid bare",
      "some seeds a hundred summers buried there.",
    ],
    replies: [
      Reply {
        label: "Walk through the pass",
        seconds: 4,
        verse: [
          "She strolls between the halves of what was high.",
          "The beetle, right way up, just says, “Oh my.”",
        ],
      },
      Reply {
        label: "Dig out the old seeds",
        seconds: 16,
        crumbs: 2,
        verse: [
          "She robs the tomb of some forgotten spring,",
          "and takes the pass, as stately as a king.",
        ],
      },
    ],
  },
  late: Scene {
    omen: :trouble,
    verse: [
      "The wind has put back every grain she threw,",
      "and, being thorough, added one or two.",
    ],
    replies: [
      Reply {
        label: "Pay the beetle two crumbs for a ride",
        seconds: 8,
        crumbs: -2,
        verse: [
          "The beetle, who has not forgotten, names",
          "a fare that covers damages and claims.",
        ],
      },
      slog,
    ],
  },
  unmet: [
    "She cut a pass that she will never use.",
    "The wind is mending it, and spreads the news.",
  ],
  unmet_season: :early,
}

const keep_dew = Reply {
  label: "Keep the drop, and hurry over",
  seconds: 14,
  verse: [
    "She keeps the drop, and keeps her eyes ahead.",
    "Behind her, something very dry is said.",
  ],
}

const borrow = Deed {
  verb: :borrow,
  label: "Borrow her last drop of dew",
  hint: "It will cool your feet. She'll be thirsty before long.",
  seconds: 14,
  gift: :dew,
  verse: [
    "One drop is left. The beetle lets it slide.",
    "“It's all the sea I have. Don't get it dried.”",
  ],
  ripens: 260,
  spoils: 330,
  early: Scene {
    omen: :trouble,
    verse: ["The beetle, not expecting her so soon,", "has gone to bed a long way down the dune."],
    replies: [
      Reply {
        label: "Dig down and give the drop back",
        seconds: 30,
        keeps_word: true,
        verse: [
          "She tunnels to the sleeper's door, and leaves",
          "the little ocean hanging from the eaves.",
        ],
      },
      keep_dew,
    ],
  },
  ripe: Scene {
    omen: :help,
    verse: [
      "The beetle's just beginning to feel dry",
      "when, look, her own bright drop comes running by.",
    ],
    replies: [
      Reply {
        label: "Give it back, and ride her down the dune",
        seconds: 4,
        keeps_word: true,
        verse: [
          "The beetle drinks, and kneels, and says, “Hold tight,”",
          "and stilts her down the hill with all her might.",
        ],
      },
      keep_dew,
    ],
  },
  late: Scene {
    omen: :trouble,
    verse: [
      "The beetle's on her back, her legs in air.",
      "The drop has shrunk. There's hardly any there.",
    ],
    replies: [
      Reply {
        label: "Give her the drop, and a crumb's worth of juice",
        seconds: 18,
        crumbs: -1,
        keeps_word: true,
        verse: [
          "She wrings her prize to make the measure true.",
          "One leg uncurls, and then another two.",
        ],
      },
      keep_dew,
    ],
  },
  unmet: ["A beetle watches where the ant went by,", "and thinks about the sea, and is so dry."],
  unmet_season: :ripe,
}

const say_nothing = Reply {
  label: "Hurry by and tell her nothing",
  seconds: 12,
  verse: [
    "She has no breath for stories, and goes past.",
    "The beetle's first adventure is her last.",
  ],
}

const sing = Reply {
  label: "Sing them the whole saga so far",
  seconds: 26,
  crumbs: 3,
  keeps_word: true,
  verse: [
    "She sings the skull, the glass, the fallen lord,",
    "and they throw seeds, far more than they afford.",
  ],
}

const promise = Deed {
  verb: :promise,
  label: "Promise to tell her what lies beyond",
  hint: "She'll show you the slip face. Good stories take time.",
  seconds: 8,
  shortcut: Shortcut { name: "the slip face", from: 3, to: 1, seconds: 18 },
  verse: [
    "“I'll bring you news of where the fog is from.”",
    "The beetle shows a slide, and whispers, “Come.”",
  ],
  ripens: 280,
  spoils: 360,
  early: Scene {
    omen: :help,
    verse: [
      "The beetle has not moved. “So soon? Well? Well?”",
      "She'll gladly walk along and hear her tell.",
    ],
    replies: [
      Reply {
        label: "Tell it as you climb",
        seconds: 14,
        keeps_word: true,
        verse: [
          "“It's sand,” she says. “Then sand. And then, some sand.”",
          "“I knew it,” sighs the beetle. “Oh, how grand.”",
        ],
      },
      say_nothing,
    ],
  },
  ripe: Scene {
    omen: :help,
    verse: [
      "The word has spread. Nine beetles in a row",
      "stand on their heads, all ready for the show.",
    ],
    replies: [sing, say_nothing],
  },
  late: Scene {
    omen: :trouble,
    verse: [
      "The beetle has concluded that she lied,",
      "and sulks beneath the sand, and stays inside.",
    ],
    replies: [
      Reply {
        label: "Shout the story down her burrow",
        seconds: 34,
        keeps_word: true,
        verse: [
          "She tells it to a hole, from start to end.",
          "At last the hole says, “Thank you, little friend.”",
        ],
      },
      say_nothing,
    ],
  },
  unmet: [
    "A beetle stands and waits, and always will,",
    "to hear what's on the far side of the hill.",
  ],
  unmet_season: :early,
}
