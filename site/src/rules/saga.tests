import ./toy { played }

fn first_lines(trip: Journey) -> List<List<Text>> {
  facings(trip).map(facing => facing.homeward_verse().map(couplet => couplet[0]))
}

test "each deed faces its own homecoming" {
  // The three marks are 173, 107 and 44 s old when she meets them.
  trip = played([0, 0, 0, 0, 0, 0, 0, 0, 0, 0, 0, 1, 0, 0, 0])
  expect facings(trip).map(facing => facing.mark.deed.verb) == [:leave, :promise, :leave]
  expect facings(trip).map(facing => facing.omen()) == [:help, :help, :trouble]
  expect first_lines(trip) == [["ripe 1", "gather 1"], ["ripe 1", "pass 1"], ["early 1", "pass 1"]]
  expect debts(trip) == Debts { made: 1, kept: 0 }
  expect name_earned(trip) == :empty_worded
}

test "a promise that a shortcut passes by is unmet, and broken" {
  trip = played([0, 1, 0, 0, 0, 0, 0, 0, 0, 0, 1, 0, 0])
  expect first_lines(trip)[1] == ["unmet 1"] and facings(trip)[1].omen() is none
  expect debts(trip) == Debts { made: 1, kept: 0 }
}

test "the names change at 6 crumbs and at 12" {
  names = [5, 6, 11, 12].map(crumbs => name_for(crumbs, :kept))
  expect names == [:poor_but_true, :well_remembered, :well_remembered, :shade_of_her_people]
}

test "each name's hint says how it's really earned" {
  for crumbs in 1..30 {
    load = if crumbs < 6 {
      "Under 6 crumbs"
    } else if crumbs < 12 {
      "6 to 11 crumbs"
    } else {
      "12 crumbs or more"
    }

    expect name_for(crumbs, :kept).how == "{load}, word kept"
    expect name_for(crumbs, :never_given).how == "{load}, no debts made"
    expect name_for(crumbs, :broken).how == "{load}, word broken"
  }
}
