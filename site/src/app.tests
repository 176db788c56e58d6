// The page as a whole. Each of its parts has a file of tests of its own.
import test_tabs { css }
import ./known_trails { to_the_locust }
import ./playing { click_cards, open_game }

with test_tabs

test "on a phone, a choice brings the picture back into view" {
  tab = open_game(trail: "1")
  tab.resize(360, 560)
  click_cards(tab, "3")
  expect tab.bounding_box(css(".stage")).y == 0.0 and not tab.overflows_horizontally(css("html"))
}

test "random clicks and keys don't break the page" {
  set_time_limit(120s)
  open_game(trail: each("", to_the_locust, "4-12121112131211132121111")).run_random_steps(30)
}
