// When the page asks before it gives up a journey, and what each answer does.
import test_tabs { css, open_tab, wait }
import ./known_trails { home_by_tunnel, nearly_home }
import ./playing { click_cards, clock, dateline, open_game }

with test_tabs

test "starting over asks first, and can interrupt a run" {
  tab = open_game(trail: "13")
  tab.click("Start over")
  tab.press("1")
  tab.click("Keep going")
  expect clock(tab) == "574 s"
  tab.click(css(".choice"))
  tab.click("Start over")
  tab.click("Send out another ant")
  wait(3s)
  expect clock(tab) == "600 s"
  click_cards(tab, "1")
  expect clock(tab) == "580 s"
}

const friends_link = "/?saga={home_by_tunnel}"

test "trying a friend's morning asks first, if her own ant is on her way" {
  set_time_limit(120s)
  tab = open_game()
  click_cards(tab, "111")
  tab.visit(friends_link)
  tab.click("Try this morning")
  tab.click("Keep my ant")
  tab.click("Lead an ant of your own")
  expect (dateline(tab), clock(tab)) == ("Morning 1 · Fair", "554 s")
  tab.back()
  tab.click("Try this morning")
  tab.click("Send out another ant")
  expect (dateline(tab), clock(tab)) == ("Morning 4 · Ill will", "600 s")
  tab.reload()
  expect (dateline(tab), clock(tab)) == ("Morning 4 · Ill will", "600 s")
}

test "it doesn't ask if her ant hasn't set out, or is done" {
  tab = open_game(trail: each("", "2-", "{nearly_home}1"), address: friends_link)
  tab.click("Try this morning")
  for opened in [tab, open_tab("/")] {
    expect (dateline(opened), clock(opened)) == ("Morning 4 · Ill will", "600 s")
  }
}

test "a tab that has shown only the link asks about the journey that it would take up" {
  set_time_limit(120s)
  (other, reading) = (open_game(), open_game(address: friends_link))
  click_cards(other, "1")
  reading.click("Try this morning")
  expect reading.is_visible("Try morning 4?")
  reading.click("Send out another ant")
  other.reload()
  expect (dateline(reading), clock(reading)) == ("Morning 4 · Ill will", "600 s")
  expect (dateline(other), clock(other)) == ("Morning 1 · Fair", "580 s")

  // That journey is the one that was given up, so a new tab doesn't bring it back.
  expect dateline(open_tab("/")) == "Morning 4 · Ill will"
}
