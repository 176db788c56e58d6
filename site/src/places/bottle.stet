import ../rules/desert { Deed, Place, Reply, Scene }

pub const place = Place {
  landmark: :bottle,
  name: "The Blue Bottle",
  verse: [
    "A bottle, broken when the world was new,",
    "still bends the sun, and stains the desert blue.",
  ],
  deeds: [topple, borrow, leave],
}

// After morning 1, the grub may take many minutes.
pub const anywhere = Place {
  ..place,
  deeds: [
    topple,
    borrow,
    Deed { ..leave, hint: "The glass will roast it, given time. Don't overdo it." },
  ],
}

const pick_through = Reply {
  label: "Pick a way round through the splinters",
  seconds: 26,
  verse: ["She threads a maze of edges, one by one,", "and every edge is sharpened by the sun."],
}

const topple = Deed {
  verb: :topple,
  label: "Push the standing shard flat",
  hint: "A glass road over the splinters, until it gets too hot to touch.",
  seconds: 12,
  verse: [
    "She digs beneath a pane as tall as day.",
    "It chimes, and bows, and falls across the way.",
  ],
  ripens: 55,
  spoils: 90,
  early: Scene {
    omen: :trouble,
    verse: [
      "The pane's still ringing. Round it, and around,",
      "a blade of light goes scything up the ground.",
    ],
    replies: [pick_through],
  },
  ripe: Scene {
    omen: :help,
    verse: [
      "The pane lies still, and cool, a frozen lake.",
      "Beneath its edge, a midge it chanced to break.",
    ],
    replies: [
      Reply {
        label: "Skate across",
        seconds: 2,
        verse: [
          "She's never heard of ice, and never will,",
          "but skates it, load and all, with native skill.",
        ],
      },
      Reply {
        label: "Take the midge, then skate",
        seconds: 8,
        crumbs: 1,
        verse: [
          "She adds the midge, pressed flatter than a rose,",
          "and spreads her six feet wide, and off she goes.",
        ],
      },
    ],
  },
  late: Scene {
    omen: :trouble,
    verse: [
      "The pane has drunk the sun up, lying flat.",
      "An ant would fry who set a foot on that.",
    ],
    replies: [
      Reply {
        label: "Ride a crumb across the griddle",
        seconds: 6,
        crumbs: -1,
        verse: [
          "She sledges on a crumb across the glare,",
          "and lands, and smells it burning, over there.",
        ],
      },
      pick_through,
    ],
  },
  unmet: [
    "A road of glass lies shining, straight and true,",
    "with nothing on it but the color blue.",
  ],
  unmet_season: :ripe,
}

const keep_blade = Reply {
  label: "Keep it, and cut your own way through",
  seconds: 8,
  verse: [
    "She keeps the blade, and hacks a path, and goes.",
    "The cricket makes a song of what she owes.",
  ],
}

const borrow = Deed {
  verb: :borrow,
  label: "Borrow the cricket's glass blade",
  hint: "It will speed your work at the locust. He needs it when his song is over.",
  seconds: 6,
  gift: :blade,
  verse: [
    "A cricket in the neck lends her his knife.",
    "“For one song only. Guard it with your life.”",
  ],
  ripens: 55,
  spoils: 75,
  early: Scene {
    omen: :trouble,
    verse: [
      "The cricket's in the middle of his song,",
      "eyes shut, far up the neck. The song is long.",
    ],
    replies: [
      Reply {
        label: "Climb in and lay it at his feet",
        seconds: 22,
        keeps_word: true,
        verse: [
          "She climbs the slippery throat against the sound,",
          "and leaves the blade, and slides back to the ground.",
        ],
      },
      keep_blade,
    ],
  },
  ripe: Scene {
    omen: :help,
    verse: [
      "The last note fades as she comes into view.",
      "The cricket bows. “Exactly on your cue!”",
    ],
    replies: [
      Reply {
        label: "Give it back, and let him hop you over",
        seconds: 3,
        keeps_word: true,
        verse: [
          "He takes his knife, and her, and all her load,",
          "and clears, in one blue bound, the broken road.",
        ],
      },
      keep_blade,
    ],
  },
  late: Scene {
    omen: :trouble,
    verse: ["The song is done. He's started on a new,", "about an ant, and most of it is true."],
    replies: [
      Reply {
        label: "Give it back, with a crumb for the singer",
        seconds: 10,
        crumbs: -1,
        keeps_word: true,
        verse: [
          "She pays the piper, and returns his blade,",
          "and certain changes to the song are made.",
        ],
      },
      keep_blade,
    ],
  },
  unmet: [
    "The cricket sings his one song through again,",
    "and looks along the road, and counts to ten.",
  ],
  unmet_season: :late,
}

const pass_grub = Reply {
  label: "Leave it, and run through the blue shade",
  seconds: 10,
  verse: ["She lets it lie, and runs the azure aisle,", "a blue ant, not a silver, for a while."],
}

const leave = Deed {
  verb: :leave,
  label: "Put a grub under the burning spot",
  hint: "The glass will roast it in about a minute. Don't overdo it.",
  seconds: 8,
  verse: [
    "She rolls a grub to where the bright spot lies,",
    "and is the first cook underneath the skies.",
  ],
  ripens: 65,
  spoils: 90,
  early: Scene {
    omen: :trouble,
    verse: [
      "The grub is barely warm, and wide awake,",
      "and rears up in the road, a fat white snake.",
    ],
    replies: [
      Reply {
        label: "Wrestle a crumb off it",
        seconds: 26,
        crumbs: 1,
        verse: [
          "They roll about. She wins a bit of rind.",
          "The rest of dinner leaves, and speaks its mind.",
        ],
      },
      Reply {
        label: "Dodge round it",
        seconds: 16,
        verse: [
          "She begs its pardon, as she edges by,",
          "and finds she cannot look it in the eye.",
        ],
      },
    ],
  },
  ripe: Scene {
    omen: :help,
    verse: [
      "A smell comes down the wind to meet her: grub,",
      "done to a turn, and with a salty rub.",
    ],
    replies: [
      Reply {
        label: "Take the roast",
        seconds: 10,
        crumbs: 3,
        verse: [
          "She hooks it from the light, all crisp and brown,",
          "and wears it on her burden like a crown.",
        ],
      },
      pass_grub,
    ],
  },
  late: Scene {
    omen: :trouble,
    verse: [
      "A thread of smoke. The grub is black as pitch,",
      "and fire has caught the straw along the ditch.",
    ],
    replies: [
      Reply {
        label: "Run through the fire, and singe a crumb",
        seconds: 8,
        crumbs: -1,
        verse: [
          "Her silver coat turns back the flames. Her load,",
          "less silver, leaves some ashes on the road.",
        ],
      },
      pick_through,
    ],
  },
  unmet: ["A little smoke goes up, and thins, and ends:", "an offering, to whom the sky intends."],
  unmet_season: :late,
}
