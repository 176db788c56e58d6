import ../rules/desert { Deed, Place, Reply, Scene }

pub const place = Place {
  landmark: :thistle,
  name: "The Thistle",
  verse: ["A thistle guards a gully, gaunt and dried.", "The world begins upon the other side."],
  deeds: [topple, borrow, promise],
}

// After morning 1 it may not be the first place, and she may be back long before noon.
pub const anywhere = Place {
  ..place,
  verse: [place.verse[0], "The road goes on upon the other side."],
  deeds: [
    Deed {
      ..topple,
      late: Scene {
        ..topple.late,
        verse: ["The hot wind found her bridge and rolled it in.", topple.late.verse[1]],
      },
    },
    Deed { ..borrow, hint: "The thistle wants it back in time for the wind." },
    Deed {
      ..promise,
      late: Scene {
        ..promise.late,
        verse: ["The shade has slipped away. Out on the sand", promise.late.verse[1]],
      },
    },
  ],
}

const climb = Reply {
  label: "Climb down the gully and up again",
  seconds: 34,
  verse: [
    "She drags her burden down, and up the wall,",
    "and twice it slips, and twice it does not fall.",
  ],
}

const topple = Deed {
  verb: :topple,
  label: "Gnaw the thistle down across the gully",
  hint: "A bridge, once it stops rocking, and until the wind finds it.",
  seconds: 24,
  verse: [
    "She saws the stem. It groans. It starts to lean.",
    "The loudest thing the gully's ever seen.",
  ],
  ripens: 420,
  spoils: 530,
  early: Scene {
    omen: :trouble,
    verse: ["The fallen thistle has not settled yet.", "It bucks the way a beast does in a net."],
    replies: [
      Reply {
        label: "Throw off a crumb and dash across",
        seconds: 8,
        crumbs: -1,
        verse: [
          "She feeds the gully something to be kind,",
          "and runs the stem, and does not look behind.",
        ],
      },
      climb,
    ],
  },
  ripe: Scene {
    omen: :help,
    verse: [
      "The sand has set around the thistle's crown:",
      "a royal road, because she cut it down.",
    ],
    replies: [
      Reply {
        label: "Stride across the bridge",
        seconds: 3,
        verse: [
          "She crosses dry-shod, level, in the air,",
          "above the hour of toil that isn't there.",
        ],
      },
      Reply {
        label: "Shake the seeds from its head as you go",
        seconds: 16,
        crumbs: 2,
        verse: [
          "She threshes out the crown that lay so low,",
          "and takes a toll from her own bridge, to go.",
        ],
      },
    ],
  },
  late: Scene {
    omen: :trouble,
    verse: [
      "The noon wind found her bridge and rolled it in.",
      "The gully wears a long and empty grin.",
    ],
    replies: [
      Reply {
        label: "Leap for it, two crumbs lighter",
        seconds: 6,
        crumbs: -2,
        verse: [
          "She sheds what weight she must, and takes the leap,",
          "and what she lands with, she's allowed to keep.",
        ],
      },
      climb,
    ],
  },
  unmet: [
    "A bridge lies ready, hewn from end to end,",
    "for someone else's daughter, or her friend.",
  ],
  unmet_season: :ripe,
}

const keep_down = Reply {
  label: "Keep it, and drift over the gully",
  seconds: 5,
  verse: [
    "She floats across on what she does not own.",
    "The thistle's line will end with it, unsown.",
  ],
}

const borrow = Deed {
  verb: :borrow,
  label: "Borrow its last seed for a parasol",
  hint: "The thistle wants it back in time for the noon wind.",
  seconds: 18,
  gift: :parasol,
  verse: [
    "“Lend me your last white child to shade my head.”",
    "“Until the wind comes,” the old thistle said.",
  ],
  ripens: 410,
  spoils: 500,
  early: Scene {
    omen: :trouble,
    verse: [
      "No wind as yet. The thistle, stiff and tall,",
      "is sleeping, and won't bend to her at all.",
    ],
    replies: [
      Reply {
        label: "Climb the stalk and put the seed back",
        seconds: 36,
        keeps_word: true,
        verse: [
          "She climbs through every thorn to reach the crest,",
          "and tucks the child back in its mother's breast.",
        ],
      },
      keep_down,
    ],
  },
  ripe: Scene {
    omen: :help,
    verse: [
      "The wind gets up. The thistle bows, and cries,",
      "“Now, daughter! Hold her tightly while she flies!”",
    ],
    replies: [
      Reply {
        label: "Ride the seed across, and let it go",
        seconds: 6,
        keeps_word: true,
        verse: [
          "They sail the gully, ant and seed, as one.",
          "She drops. The seed goes on toward the sun.",
        ],
      },
      Reply {
        label: "Ride it across, and keep it for the larder",
        seconds: 6,
        crumbs: 2,
        verse: [
          "They sail the gully, and she holds on still.",
          "A seed is food. There's many mouths to fill.",
        ],
      },
    ],
  },
  late: Scene {
    omen: :trouble,
    verse: [
      "The wind has come and gone, and gone alone.",
      "The thistle bristles, bitter as a bone.",
    ],
    replies: [
      Reply {
        label: "Plant the seed yourself",
        seconds: 32,
        keeps_word: true,
        verse: [
          "She digs a cradle in the gully's floor.",
          "The wind could not have done a great deal more.",
        ],
      },
      keep_down,
    ],
  },
  unmet: ["The thistle holds its empty hand up high", "and questions every wind that passes by."],
  unmet_season: :late,
}

const pass_sister = Reply {
  label: "Go on without her",
  seconds: 14,
  verse: [
    "She takes the hidden stair, and takes it fast,",
    "and does not see her sister, going past.",
  ],
}

const promise = Deed {
  verb: :promise,
  label: "Promise a lost sister you'll lead her home",
  hint: "She knows a stair through the gully. She can't last long in this heat.",
  seconds: 6,
  verse: [
    "A lost young sister shows a hidden stair.",
    "“I'll bring you home. You wait for me right there.”",
  ],
  ripens: 430,
  spoils: 505,
  early: Scene {
    omen: :help,
    verse: ["Her sister waits, still bright and unafraid,", "exactly in the middle of the shade."],
    replies: [
      Reply {
        label: "Let her take one end of the load",
        seconds: 8,
        keeps_word: true,
        verse: [
          "Twelve legs go down the stair instead of six.",
          "There's little that a sister cannot fix.",
        ],
      },
    ],
  },
  ripe: Scene {
    omen: :help,
    verse: [
      "Her sister, chasing shade around the stem,",
      "has found two seeds, and proudly sits on them.",
    ],
    replies: [
      Reply {
        label: "Bring her, and her seeds",
        seconds: 18,
        crumbs: 2,
        keeps_word: true,
        verse: [
          "She praises them as if they were a feast,",
          "and leads her homeward: last, but not the least.",
        ],
      },
      pass_sister,
    ],
  },
  late: Scene {
    omen: :trouble,
    verse: [
      "The shade has shrunk to nothing. On the sand",
      "her sister waits, too sunstruck now to stand.",
    ],
    replies: [
      Reply {
        label: "Put down three crumbs and carry her",
        seconds: 16,
        crumbs: -3,
        keeps_word: true,
        verse: [
          "She lays her riches down, and lifts instead",
          "the lightest load, and shades its little head.",
        ],
      },
      Reply {
        label: "Carry her and everything else",
        seconds: 44,
        keeps_word: true,
        verse: [
          "She heaves her sister up on top, and sways.",
          "They'll tell of that ascent for days and days.",
        ],
      },
      pass_sister,
    ],
  },
  unmet: [
    "A small one by a thistle, keeping still,",
    "says, “She will come. She told me that she will.”",
  ],
  unmet_season: :early,
}
