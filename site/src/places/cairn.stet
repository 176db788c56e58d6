import ../rules/desert { Deed, Place, Reply, Scene, Shortcut }

pub const place = Place {
  landmark: :cairn,
  name: "The Lizard's Cairn",
  verse: [
    "Three stones, and under them, a golden eye.",
    "The lizard, too hot-footed, lets her by.",
  ],
  deeds: [topple, promise, leave],
}

const sneak = Reply {
  label: "Sneak round behind the stones",
  seconds: 30,
  verse: [
    "She goes from grain to grain, and holds her breath,",
    "the long way round the back of sudden death.",
  ],
}

const topple = Deed {
  verb: :topple,
  label: "Tip the top stone over his door",
  hint: "It will shut him in, and uncover a jerboa's tunnel. He will be cross.",
  seconds: 28,
  shortcut: Shortcut { name: "the jerboa's tunnel", from: 5, to: 2, seconds: 30 },
  verse: [
    "She picks the keystone grain. The boulder drops,",
    "and bares a tunnel, and the hissing stops.",
  ],
  ripens: 120,
  spoils: 175,
  early: Scene {
    omen: :help,
    verse: [
      "The door is shut. The dust has barely cleared.",
      "There's not a whisper from the thing she feared.",
    ],
    replies: [
      Reply {
        label: "Run across his doorstep",
        seconds: 4,
        verse: [
          "She runs where never ant has run before,",
          "and knocks, in passing, on the dragon's door.",
        ],
      },
    ],
  },
  ripe: Scene {
    omen: :help,
    verse: [
      "He's squeezed out backward, up to half his length,",
      "and dropped his tail, from trying all his strength.",
    ],
    replies: [
      Reply {
        label: "Carve the tip off the tail",
        seconds: 16,
        crumbs: 3,
        verse: [
          "The eater's eaten! Let the larvae know",
          "what dragon tastes like. It will help them grow.",
        ],
      },
      Reply {
        label: "Dodge by while he's stuck",
        seconds: 7,
        verse: [
          "She skips the twitching tail, and doesn't gloat,",
          "or only very softly, in her throat.",
        ],
      },
    ],
  },
  late: Scene {
    omen: :trouble,
    verse: [
      "He's out, and up on top, too cross to care",
      "how hot it is. His tongue is on the air.",
    ],
    replies: [
      Reply {
        label: "Throw him two crumbs and bolt",
        seconds: 6,
        crumbs: -2,
        verse: [
          "The tongue comes down like lightning, and it takes",
          "the crumbs, the best of all of its mistakes.",
        ],
      },
      sneak,
    ],
  },
  unmet: [
    "He bursts his door at last, and glares around.",
    "There's no one there to eat, and not a sound.",
  ],
  unmet_season: :late,
}

const leave_tick = Reply {
  label: "Think better of it, and run past",
  seconds: 14,
  verse: [
    "She looks at all those teeth, and then the sun,",
    "and lets the tick stay put, and makes a run.",
  ],
}

const promise = Deed {
  verb: :promise,
  label: "Promise to pull the tick from his eyelid",
  hint: "It's only safe while he's drowsy: not before, and not after.",
  seconds: 4,
  verse: [
    "“That tick,” she says. “I'll pull it, by and by.”",
    "“Do that,” he says, and shuts the other eye.",
  ],
  ripens: 130,
  spoils: 175,
  early: Scene {
    omen: :trouble,
    verse: [
      "He's wide awake. He'd like to keep his side,",
      "but when ants move, his mouth just opens wide.",
    ],
    replies: [
      Reply {
        label: "Creep up and pull it anyway",
        seconds: 32,
        crumbs: 1,
        keeps_word: true,
        verse: [
          "She moves between his blinks, a hair each time,",
          "and steals the tick, the perfect sort of crime.",
        ],
      },
      leave_tick,
    ],
  },
  ripe: Scene {
    omen: :help,
    verse: [
      "The heat has made him gentle as a stone.",
      "He lays his chin down with a little groan.",
    ],
    replies: [
      Reply {
        label: "Pull the tick, and keep it",
        seconds: 8,
        crumbs: 2,
        keeps_word: true,
        verse: [
          "She walks the dragon's face, and pulls it free.",
          "The tick is fat, and serves her as her fee.",
        ],
      },
      leave_tick,
    ],
  },
  late: Scene {
    omen: :trouble,
    verse: [
      "The itch has made him mad. He thrashes, blind,",
      "and sweeps the road, before him and behind.",
    ],
    replies: [
      Reply {
        label: "Ride his head until you have the tick",
        seconds: 38,
        crumbs: 1,
        keeps_word: true,
        verse: [
          "She rides the storm, and plucks its cause away.",
          "He'll eat no silver ant until next May.",
        ],
      },
      Reply {
        label: "Dodge the tail, and go",
        seconds: 20,
        verse: [
          "She times the tail, and jumps, and leaves him so.",
          "He'll know her smell, wherever she may go.",
        ],
      },
    ],
  },
  unmet: [
    "The lizard waits, with one eye swollen tight,",
    "and plans the menu for tomorrow night.",
  ],
  unmet_season: :early,
}

const pass_scraps = Reply {
  label: "Leave them, and tiptoe by",
  seconds: 8,
  verse: [
    "She lets the scraps and sleeping lizards lie,",
    "and tiptoes past the shuttered golden eye.",
  ],
}

const leave = Deed {
  verb: :leave,
  label: "Leave a dead moth on his doorstep",
  hint: "He'll shred it and sleep it off. Then he'll want another.",
  seconds: 12,
  verse: [
    "She hauls a moth up to the very sill,",
    "and leaves it there, and lets him eat his fill.",
  ],
  ripens: 125,
  spoils: 175,
  early: Scene {
    omen: :trouble,
    verse: [
      "The bait has drawn him out. He's feeding still,",
      "across the road, a green and chewing hill.",
    ],
    replies: [
      Reply {
        label: "Add a crumb to his plate, and dart by",
        seconds: 10,
        crumbs: -1,
        verse: [
          "She serves a second course, and while he's bent,",
          "he never sees the way the waiter went.",
        ],
      },
      sneak,
    ],
  },
  ripe: Scene {
    omen: :help,
    verse: [
      "He's fed, and fast asleep, and round his head",
      "lie scraps of moth, like flowers round a bed.",
    ],
    replies: [
      Reply {
        label: "Gather the scraps",
        seconds: 12,
        crumbs: 3,
        verse: [
          "She clears the table, underneath his snore.",
          "No ant was ever carved for so before.",
        ],
      },
      pass_scraps,
    ],
  },
  late: Scene {
    omen: :trouble,
    verse: [
      "He's woken, and he's learned a thing or two:",
      "that ants bring food, and that an ant would do.",
    ],
    replies: [
      Reply {
        label: "Serve him two crumbs",
        seconds: 6,
        crumbs: -2,
        verse: [
          "She pays the price of teaching him to beg,",
          "and gets away with every single leg.",
        ],
      },
      sneak,
    ],
  },
  unmet: [
    "He eats the moth, and never does find out",
    "what all that kindness could have been about.",
  ],
  unmet_season: :early,
}
