import ../rules/desert { Deed, Place, Reply, Scene, Shortcut }

pub const place = Place {
  landmark: :skull,
  name: "The Camel's Skull",
  verse: ["A camel's skull: a hall of bone and gloom.", "A spider in its eye sits at her loom."],
  deeds: [borrow, promise, leave],
}

const keep_sling = Reply {
  label: "Keep the sling, and creep round the back",
  seconds: 18,
  verse: [
    "She creeps behind the skull in stolen thread.",
    "Eight eyes observe, and not a word is said.",
  ],
}

const borrow = Deed {
  verb: :borrow,
  label: "Borrow a sling of silk",
  hint: "A great help with a great load. The spider lends by the minute.",
  seconds: 14,
  gift: :sling,
  verse: [
    "The spider knots a sling, and bites it free.",
    "“All threads,” she says, “lead back at last to me.”",
  ],
  ripens: 195,
  spoils: 245,
  early: Scene {
    omen: :trouble,
    verse: [
      "The spider's counting stitches, row on row,",
      "and can't be spoken to. It's very slow.",
    ],
    replies: [
      Reply {
        label: "Unpick the sling and wind it up yourself",
        seconds: 26,
        keeps_word: true,
        verse: [
          "She picks out every knot, and winds the skein,",
          "and feels her burden find its weight again.",
        ],
      },
      keep_sling,
    ],
  },
  ripe: Scene {
    omen: :help,
    verse: [
      "The loom wants just one thread to be complete,",
      "and here it comes, on six obliging feet.",
    ],
    replies: [
      Reply {
        label: "Give it back, and take a gnat as thanks",
        seconds: 5,
        crumbs: 1,
        keeps_word: true,
        verse: [
          "The last thread in, the weaver, moved by that,",
          "presents her with a nicely wrapped-up gnat.",
        ],
      },
      keep_sling,
    ],
  },
  late: Scene {
    omen: :trouble,
    verse: [
      "A web is strung from jaw to jaw. A sign,",
      "in silk, explains the nature of the fine.",
    ],
    replies: [
      Reply {
        label: "Give it back, with two crumbs' interest",
        seconds: 8,
        crumbs: -2,
        keeps_word: true,
        verse: [
          "She pays the loan, and then she pays the fee.",
          "The web is lifted, most politely. Free.",
        ],
      },
      Reply {
        label: "Keep it, and bite through the web",
        seconds: 28,
        verse: [
          "She chews her way through bill and bar and law,",
          "and leaves with silk still trailing from her jaw.",
        ],
      },
    ],
  },
  unmet: [
    "The loom stands idle, one thread from the end.",
    "The spider learns what all must learn who lend.",
  ],
  unmet_season: :ripe,
}

const shirk = Reply {
  label: "Slip by under the jaw",
  seconds: 12,
  verse: [
    "She ducks beneath the teeth and slips away.",
    "The loose thread dangles for another day.",
  ],
}

const promise = Deed {
  verb: :promise,
  label: "Promise to tie down her loose thread",
  hint: "She'll show you her dragline. The wind is working at the web.",
  seconds: 6,
  shortcut: Shortcut { name: "the spider's dragline", from: 6, to: 4, seconds: 18 },
  verse: [
    "“I'll tie your web down when I'm passing back.”",
    "The spider shows a high and shining track.",
  ],
  ripens: 180,
  spoils: 255,
  early: Scene {
    omen: :help,
    verse: [
      "The web has hardly frayed. One silver strand",
      "hangs down, as if to shake her by the hand.",
    ],
    replies: [
      Reply {
        label: "Tie it in passing",
        seconds: 4,
        keeps_word: true,
        verse: [
          "One hitch around a tooth, and it is done.",
          "A stitch in time, the spider says, saves one.",
        ],
      },
    ],
  },
  ripe: Scene {
    omen: :help,
    verse: [
      "The web, come loose, has trawled the moving air,",
      "and hangs with more than one can eat, to spare.",
    ],
    replies: [
      Reply {
        label: "Haul in the net, and share the catch",
        seconds: 20,
        crumbs: 2,
        keeps_word: true,
        verse: [
          "They haul together, fourteen legs in all,",
          "and split the midges in the bony hall.",
        ],
      },
      shirk,
    ],
  },
  late: Scene {
    omen: :trouble,
    verse: [
      "The web is down. It's lying in a heap,",
      "across the road, and sticky, and knee-deep.",
    ],
    replies: [
      Reply {
        label: "Hang the whole web up again",
        seconds: 36,
        keeps_word: true,
        verse: [
          "She swore to tie one thread, and ties them all,",
          "for that is how it goes when things can fall.",
        ],
      },
      Reply {
        label: "Wade through the wreck",
        seconds: 20,
        verse: [
          "She wades the ruin that she said she'd mend,",
          "and wears a little of it to the end.",
        ],
      },
    ],
  },
  unmet: [
    "One thread lets go, and then the next, and then",
    "the spider sighs, and starts it all again.",
  ],
  unmet_season: :late,
}

const leave = Deed {
  verb: :leave,
  label: "Hide a scrap of date behind a tooth",
  hint: "It will soften into syrup. Other ants can smell syrup.",
  seconds: 12,
  verse: [
    "She stows a shred of date behind a tooth,",
    "the sweetest thing it's tasted since its youth.",
  ],
  ripens: 210,
  spoils: 280,
  early: Scene {
    omen: :help,
    verse: ["The date lies where she left it, in the shade,", "as tough as any sandal ever made."],
    replies: [
      Reply {
        label: "Tear off a corner",
        seconds: 12,
        crumbs: 1,
        verse: [
          "She tugs a corner loose, and lets the rest",
          "remain the camel's uninvited guest.",
        ],
      },
      pass_date,
    ],
  },
  ripe: Scene {
    omen: :help,
    verse: [
      "The shade has slipped. The sun has found the date,",
      "and amber beads stand ready on a plate.",
    ],
    replies: [
      Reply {
        label: "Roll up the syrup",
        seconds: 12,
        crumbs: 3,
        verse: [
          "She rolls the gold in sand to make it stay,",
          "and takes the camel's last dessert away.",
        ],
      },
      pass_date,
    ],
  },
  late: Scene {
    omen: :trouble,
    verse: [
      "The syrup ran, and called to all the plain.",
      "Red raiders hold the skull, from jaw to brain.",
    ],
    replies: [
      Reply {
        label: "Buy them off with two crumbs",
        seconds: 6,
        crumbs: -2,
        verse: [
          "She scatters tribute left and right, and goes",
          "out through the quarrel, by the camel's nose.",
        ],
      },
      Reply {
        label: "Fight through, and take what's left",
        seconds: 36,
        crumbs: 1,
        verse: [
          "One silver ant, and forty red. The fight",
          "gets longer in the telling every night.",
        ],
      },
    ],
  },
  unmet: ["The date melts slowly, sweetening the bone.", "The camel has its final meal alone."],
  unmet_season: :ripe,
}

const pass_date = Reply {
  label: "Leave it, and cut through the hall",
  seconds: 6,
  verse: [
    "She runs the cool arcade from end to end,",
    "and leaves the date for someone else to spend.",
  ],
}
