// Several tabs of one browser, against a model of which journey each should be showing.
import random
import test_tabs { BrowserTab, open_tab, wait }
import ./known_trails { nearly_home }
import ./playing { click_last_of, clock, open_game }

with test_tabs

// `saved` is the trail of the tab's journey. It has none while it has shown only a friend's saga.
data Opened { tab: BrowserTab, saved: Text? }

fn played(saved: Str) -> Journey { trail.follow(saved) else panic("a card wasn't on offer") }

test "each tab keeps its own journey, and a new one takes up the journey that moved last" {
  set_time_limit(180s)
  var rng = random.new(each(u64(1), 2, 3)), latest = "13"
  var tabs: List<Opened> = [Opened { tab: open_game(trail: latest), saved: latest }]
  for _ in 0..20 {
    if tabs.size == 3 and rng.below(4) == 0 { tabs.remove(rng.below(3)).tab.close() }
    which = rng.below(3)
    if which >= tabs.size {
      is_link = rng.below(2) == 0
      tab = open_tab(if is_link { "/?saga={nearly_home}1" } else { "/" })
      tab.set_frame_rate(2)
      tabs.push(Opened { tab, saved: if is_link { none } else { latest } })
    } else {
      use_at_random(edit tabs[which], edit latest, edit rng)
    }

    for opened in tabs {
      saved = opened.saved else continue
      expect clock(opened.tab) == "{600 - played(saved).now} s"
    }
  }
}

fn use_at_random(edit opened: Opened, edit latest: Text, edit rng: random.Rng) {
  saved = copy opened.saved else {
    opened.tab.click("Lead an ant of your own")
    opened.saved = latest
    return
  }

  match rng.below(5) {
    0 | 1 => opened.tab.reload()
    2 if not saved.is_empty() => {
      opened.tab.click("Start over")
      opened.tab.click("Send out another ant")
      wait(1s)
      opened.saved = ""
      if latest == saved { latest = "" }
    }
    else => {
      latest = "{saved}{1 + rng.below(played(saved).offers().size)}"
      click_last_of(opened.tab, latest)
      opened.saved = latest
    }
  }
}
