import test_tabs { css }
import ../playing { click_cards, clock, open_game, reopen }

with test_tabs

test "the blade says that it helps at the locust, and not that it carves" {
  set_time_limit(180s)
  tab = open_game()
  click_cards(tab, "11111111111")
  blade = "[data-kind=Borrow]"
  expect clock(tab) == "448 s" and tab.texts(css("{blade} .cost")) == ["6 s"]
  expect tab.texts(css("{blade} .note")).last() == "Halves her time at the locust"
  expect tab.texts(css("{blade} .hint"))
    == ["It will speed your work at the locust. He needs it when his song is over."]

  reopen(tab, trail: "")
  click_cards(tab, "1313131313111")
  expect tab.texts(css(".cost")) == ["4 s", "10 s", "18 s"]
  click_cards(tab, "2121")
  expect tab.texts(css(".gauges li")).has("Glass blade: halves her time at the locust")
  tail = tab.texts(css(".label")).find("Carve the tip off the tail") else panic("no such card")
  expect tab.texts(css(".cost"))[tail] == "16 s"

  reopen(tab, trail: "")
  click_cards(tab, "1313131313121")
  expect tab.texts(css(".cost")) == ["8 s", "20 s", "36 s"]
}
