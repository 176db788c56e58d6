// The pause in which a choice is acted out.
import test_tabs { css, wait }
import ./playing { clock, open_game }

with test_tabs

test "nothing can be chosen until the last choice has been acted out" {
  tab = open_game()
  tab.click(css(".choice"))
  expect tab.count(css(".choice:disabled")) == 3
  wait(3s)
  expect tab.count(css(".choice:disabled")) == 0
}

test "with less motion, a road is over in a moment" {
  tab = open_game()
  tab.set_reduced_motion(true)
  tab.reload()
  tab.click(css(".choice"))
  wait(1200ms)
  expect clock(tab) == "580 s" and tab.count(css(".choice:disabled")) == 0
}
