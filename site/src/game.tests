// Which journey each tab shows, and what a reload or a new tab brings back: in chosen examples, and
// then against a model of several tabs.
import random
import test_tabs { BrowserTab, css, open_tab, wait }
import ./known_trails { home_by_tunnel, nearly_home }
import ./playing {
  chart_rows, click_cards, click_last_of, clock, dateline, enter_morning, open_game,
}

with test_tabs

test "a reload carries on from the same turn, even while she's moving" {
  tab = open_game()
  click_cards(tab, "11")
  tab.click(css(".choice"))
  tab.reload()
  expect clock(tab) == "554 s" and tab.texts(css("h2")) == ["The Antlion's Pit"]
}

test "a saved trail that breaks the rules is dropped" {
  expect clock(open_game(trail: "19")) == "600 s"
}

test "she goes on when nothing can be saved" {
  tab = open_game()
  tab.set_storage_full(true)
  click_cards(tab, "11")
  expect clock(tab) == "574 s"
}

test "with nothing saved, going back to a friend's saga doesn't lose her own journey" {
  tab = open_game(address: "/?saga={nearly_home}1")
  tab.set_storage_full(true)
  tab.click("Lead an ant of your own")
  click_cards(tab, "11")
  tab.back()
  tab.forward()
  expect clock(tab) == "574 s"
}

test "another ant starts afresh, and a reload doesn't bring the old one back" {
  tab = open_game(trail: "{nearly_home}1")
  tab.click("Send out another ant")
  expect clock(tab) == "600 s" and tab.count(css(".gauges li")) == 0
  tab.reload()
  expect tab.texts(css("h2")) == ["The Nest"]
}

test "starting over and sending out another ant stay on the morning, in a new tab too" {
  is_finished = each(true, false)
  tab = open_game(trail: if is_finished { home_by_tunnel } else { "4-1" })
  if not is_finished { tab.click("Start over") }
  tab.click("Send out another ant")
  tab.reload()
  for opened in [tab, open_tab("/")] {
    expect clock(opened) == "600 s"
    expect chart_rows(opened) == "Nest Thistle Skull Cairn Dune Bottle Pit Locust"
  }
}

test "with nothing saved, trying a friend's morning still asks about her own journey" {
  tab = open_game(address: "/?saga={nearly_home}1")
  tab.set_storage_full(true)
  tab.click("Lead an ant of your own")
  click_cards(tab, "11")
  tab.back()
  tab.click("Try this morning")
  expect tab.is_visible("Try morning 1?")
}

test "two tabs each play their own journey, and a reload brings back each one's own" {
  one = open_game(trail: "1")
  other = open_game(trail: "1")
  one.press("3")
  other.press("1")
  wait(3s)
  expect (clock(one), clock(other)) == ("556 s", "574 s")
  click_cards(one, "1")
  expect (clock(one), clock(other)) == ("536 s", "574 s")
  other.reload()
  expect clock(other) == "574 s" and clock(open_tab("/")) == "536 s"
}

test "sending out another ant in one tab doesn't lose the journey in another" {
  finished = open_game(trail: "{nearly_home}1")
  other = open_game(trail: "1")
  click_cards(other, "1")
  finished.click("Send out another ant")
  other.reload()
  expect clock(other) == "574 s" and clock(open_tab("/")) == "574 s"
}

test "a tab that was left on a friend's saga goes on from where her ant is now" {
  other = open_game(trail: "1")
  reading = open_game(trail: "1", address: "/?saga={nearly_home}1")
  click_cards(other, "1")
  reading.click("Lead an ant of your own")
  expect clock(reading) == "574 s"
}

test "two tabs each keep their own morning over a reload" {
  set_time_limit(120s)
  (one, other) = (open_game(), open_game())
  one.click("Next morning")
  click_cards(one, "1")
  click_cards(other, "111")
  one.reload()
  other.reload()
  expect (dateline(one), clock(one)) == ("Morning 2 · Baked ground", "580 s")
  expect (dateline(other), clock(other)) == ("Morning 1 · Fair", "554 s")
}

test "a new tab has the morning that was chosen last, unless another tab's ant has set out" {
  set_time_limit(120s)
  (one, other) = (open_game(), open_game(trail: "19"))
  enter_morning(one, "12")
  expect dateline(open_tab("/")) == "Morning 12 · Baked ground"
  other.click("Next morning")
  expect dateline(open_tab("/")) == "Morning 2 · Baked ground"
  click_cards(other, "1")
  one.click("Next morning")
  latest = open_tab("/")
  expect (dateline(latest), clock(latest)) == ("Morning 2 · Baked ground", "580 s")
}

// `saved` is the trail of the tab's journey. It has none while it has shown only a friend's saga.
data Opened { tab: BrowserTab, saved: Text? }

fn played(saved: Str) -> Journey { trail.follow(saved) else panic("a card wasn't on offer") }

test "each tab keeps its own journey, and a new one takes up the journey that moved last" {
  set_time_limit(180s)
  var rng = random.new(each(u64(1), 2, 3)), latest = "13"
  var tabs: List<Opened> = [Opened { tab: open_game(trail: latest), saved: latest }]
  for _ in 0..20 {
    if tabs.size == 3 and rng.below(4) == 0 { tabs.remove(rng.below(3)).tab.close() }
    which = rng.below(3)
    if which >= tabs.size {
      is_link = rng.below(2) == 0
      tab = open_tab(if is_link { "/?saga={nearly_home}1" } else { "/" })
      tab.set_frame_rate(2)
      tabs.push(Opened { tab, saved: if is_link { none } else { latest } })
    } else {
      use_at_random(edit tabs[which], edit latest, edit rng)
    }

    for opened in tabs {
      saved = opened.saved else continue
      expect clock(opened.tab) == "{600 - played(saved).now} s"
    }
  }
}

fn use_at_random(edit opened: Opened, edit latest: Text, edit rng: random.Rng) {
  saved = copy opened.saved else {
    opened.tab.click("Lead an ant of your own")
    opened.saved = latest
    return
  }

  match rng.below(5) {
    0 | 1 => opened.tab.reload()
    2 if not saved.is_empty() => {
      opened.tab.click("Start over")
      opened.tab.click("Send out another ant")
      wait(1s)
      opened.saved = ""
      if latest == saved { latest = "" }
    }
    else => {
      latest = "{saved}{1 + rng.below(played(saved).offers().size)}"
      click_last_of(opened.tab, latest)
      opened.saved = latest
    }
  }
}
