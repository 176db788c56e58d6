import ../rules/desert { Deed, Place, Reply, Scene }

pub const place = Place {
  landmark: :pit,
  name: "The Antlion's Pit",
  verse: [
    "A funnel in the sand, so smooth, so neat,",
    "and at the bottom, something wants to eat.",
  ],
  deeds: [topple, promise, leave],
}

const go_round = Reply {
  label: "Go the long way round",
  seconds: 32,
  verse: [
    "She gives the pit a wide and weary berth,",
    "and learns how much a straight line would be worth.",
  ],
}

const topple = Deed {
  verb: :topple,
  label: "Roll a pebble into his jaws",
  hint: "It will stop the pit for a while. He is a very good digger.",
  seconds: 22,
  verse: [
    "She sets her shoulder to a stone, and shoves.",
    "He gets a meal, though not the kind he loves.",
  ],
  ripens: 345,
  spoils: 435,
  early: Scene {
    omen: :help,
    verse: [
      "The pit is corked. From somewhere underground",
      "there comes a small, offended, scraping sound.",
    ],
    replies: [
      Reply {
        label: "Walk straight over his head",
        seconds: 4,
        verse: [
          "She walks across his roof with all her feet,",
          "and stamps a little. Victory is sweet.",
        ],
      },
    ],
  },
  ripe: Scene {
    omen: :help,
    verse: [
      "He's digging out, and in his rage has thrown",
      "his whole year's larder up around the stone.",
    ],
    replies: [
      Reply {
        label: "Rob his larder",
        seconds: 15,
        crumbs: 3,
        verse: [
          "She gleans the wings and shanks of those he slew,",
          "and thanks him, as he flings another two.",
        ],
      },
      Reply {
        label: "Hop over the pebble while you can",
        seconds: 5,
        verse: [
          "One step upon the stone, and one step more.",
          "She leaves the monster tidying his floor.",
        ],
      },
    ],
  },
  late: Scene {
    omen: :trouble,
    verse: [
      "He's out. The pit is twice as wide and steep,",
      "and he has got a grudge he means to keep.",
    ],
    replies: [
      Reply {
        label: "Throw him two crumbs and run",
        seconds: 8,
        crumbs: -2,
        verse: [
          "She fills his jaws with what she meant to save,",
          "and skims the edge of her intended grave.",
        ],
      },
      go_round,
    ],
  },
  unmet: [
    "He heaves the stone away, and lies in wait,",
    "and sharpens, for an ant who's gone, his hate.",
  ],
  unmet_season: :late,
}

const cheat = Reply {
  label: "Run the rim without paying",
  seconds: 18,
  verse: [
    "She runs the rim through sheets of flying sand.",
    "He'll tell of her to all the underland.",
  ],
}

const promise = Deed {
  verb: :promise,
  label: "Promise him a share of what you find",
  hint: "He'll let you by. His price depends on his appetite.",
  seconds: 4,
  verse: [
    "“I'm thin,” she says, “but I'll be back with more.”",
    "The jaws consider, and become a door.",
  ],
  ripens: 345,
  spoils: 430,
  early: Scene {
    omen: :trouble,
    verse: [
      "She's early, and he's bored, and wants to chat",
      "about the terms: of this, and then of that.",
    ],
    replies: [
      Reply {
        label: "Haggle him down to one crumb",
        seconds: 26,
        crumbs: -1,
        keeps_word: true,
        verse: [
          "They split the hair, and then they split the split.",
          "One crumb goes rolling down into the pit.",
        ],
      },
      cheat,
    ],
  },
  ripe: Scene {
    omen: :help,
    verse: [
      "The jaws are waiting, folded and polite.",
      "No meal has ever come back, till this bite.",
    ],
    replies: [
      Reply {
        label: "Pay one crumb, and let him toss you over",
        seconds: 3,
        crumbs: -1,
        keeps_word: true,
        verse: [
          "She pays. He sets her on his shovel head",
          "and flings her homeward, flying, and not dead.",
        ],
      },
      cheat,
    ],
  },
  late: Scene {
    omen: :trouble,
    verse: [
      "He's had the time to think about his share,",
      "and three times over seems to him quite fair.",
    ],
    replies: [
      Reply {
        label: "Pay him three crumbs",
        seconds: 6,
        crumbs: -3,
        keeps_word: true,
        verse: [
          "She counts them down the slope, and does not moan.",
          "It costs a lot, to call your word your own.",
        ],
      },
      cheat,
    ],
  },
  unmet: [
    "He smooths his funnel, ready for his guest,",
    "and waits, and goes on hoping for the best.",
  ],
  unmet_season: :ripe,
}

const pass_grain = Reply {
  label: "Leave it, and skirt the rim",
  seconds: 13,
  verse: [
    "She tiptoes round the rim and lets it lie.",
    "Not every good thing's meant for passers-by.",
  ],
}

const leave = Deed {
  verb: :leave,
  label: "Set a barley grain to parch on the rim",
  hint: "Too hard to eat now. The sun may pop it, if it doesn't slide in.",
  seconds: 12,
  verse: [
    "She finds a barley grain, as hard as flint,",
    "and leaves it for the sun to take the hint.",
  ],
  ripens: 355,
  spoils: 440,
  early: Scene {
    omen: :trouble,
    verse: [
      "The grain is hard as ever, ticking, hot,",
      "and blocks the only ledge the rim has got.",
    ],
    replies: [
      Reply {
        label: "Chip a crumb off as you squeeze by",
        seconds: 28,
        crumbs: 1,
        verse: [
          "She blunts her jaws to win a single flake.",
          "There's no known way to hurry up a cake.",
        ],
      },
      Reply {
        label: "Shove it in, and go by",
        seconds: 18,
        verse: [
          "She tips it in. A moment later: pop.",
          "She hears him chewing, and she does not stop.",
        ],
      },
    ],
  },
  ripe: Scene {
    omen: :help,
    verse: [
      "The grain has burst! It blossoms, white and wide,",
      "a cloud, with all the morning's heat inside.",
    ],
    replies: [
      Reply {
        label: "Gather the popped barley",
        seconds: 14,
        crumbs: 4,
        verse: [
          "She bears it off, the cloud that she has sown,",
          "the first baked loaf the nest has ever known.",
        ],
      },
      pass_grain,
    ],
  },
  late: Scene {
    omen: :trouble,
    verse: [
      "The grain has popped, and jumped, and taken half",
      "the rim down with it. Hear the antlion laugh.",
    ],
    replies: [
      Reply {
        label: "Go down and snatch it from his jaws",
        seconds: 46,
        crumbs: 3,
        verse: [
          "She goes down where no ant has gone and stayed",
          "an ant, and comes back up with what she made.",
        ],
      },
      go_round,
    ],
  },
  unmet: ["A barley grain bursts open, all alone,", "the finest loaf that no one's ever known."],
  unmet_season: :ripe,
}
