import ./toy { toy_deed }

test "a deed turns on the very second that it ripens or spoils" {
  deed = toy_deed(:leave)
  expect [0, 99, 100, 199, 200].map(age => deed.season(age))
    == [:early, :early, :ripe, :ripe, :late]
  expect Season.all.map(season => deed.scene(season).verse[0]) == ["early 1", "ripe 1", "late 1"]
}

test "only help is worth waiting for" {
  deed = toy_deed(:leave)
  expect deed.seconds_until_help(70) == 30
  expect deed.seconds_until_help(100) is none
  expect deed.seconds_until_help(200) is none
  expect Deed { ..deed, late: deed.ripe }.seconds_until_help(150) == 50
}
