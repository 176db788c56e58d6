// The journeys that several files of tests use. Each is a trail, and not a run of keys.

// She promises at the thistle and the pit, borrows the dew and the sling, tips the cairn, and
// leaves the grub. The deeds end at 26, 50, 84, 115, 161 and 187 s, and she's at the locust at 206.
pub const to_the_locust = "1312121111131"

// She keeps five debts, takes the slip face past the pit, and is one road from home at 521 s, with
// 16 crumbs. That road takes 76 s.
pub const nearly_home = "131313111212131111111121"

// On morning 4, the jerboa's tunnel brings her home with 2 crumbs and 184 s to spare.
pub const home_by_tunnel = "4-121211121312111321211112"

// On morning 1, noon catches her at the dune, after a shortcut past the cairn.
pub const caught_by_noon = "111111121111131221121"

// Four homecomings on morning 2, which compete for its entry in the almanac.
pub const eight = "2-1112121111121312221212111"     // 8 crumbs, and 70 s to spare.
pub const nine = "2-11121211121213212111222121"     // 9 crumbs, and 42 s.
pub const quicker = "2-11111212111213122112111221"  // 9 crumbs, and 49 s.
pub const tie = "2-12121111111212112321211121"      // As good as `quicker`, by other choices.
