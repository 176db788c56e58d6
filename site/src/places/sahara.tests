import ../rules/desert { Deed, Season }

fn all_deeds() -> List<Deed> { whole.places.flat_map(place => place.deeds) }

test "every deed can ripen into help, and into trouble" {
  for deed in all_deeds() {
    omens = Season.all.map(season => deed.scene(season).omen)
    expect omens.has(:help) and omens.has(:trouble)
  }
}

test "a debt can be settled in every season, and nothing else can" {
  for deed in all_deeds() {
    for season in Season.all {
      expect deed.scene(season).replies.any(reply => reply.keeps_word) == deed.verb.is_debt
    }
  }
}

test "she holds a gift just when she has borrowed" {
  for deed in all_deeds() { expect (deed.gift is not none) == (deed.verb == :borrow) }
}
