// What the page tests share.
import test_tabs { BrowserTab, css, open_blank_tab, wait }
import ./rules/layout
import ./trail

// Few frames are drawn, so that a whole journey is quick to play.
// The game opens as if the trail in `after` had been saved on an earlier visit.
pub fn open_game(after: Str = "", address: Str = "/") -> BrowserTab {
  tab = open_blank_tab()
  tab.store(:local, "trail", "\"{after}\"")
  tab.set_frame_rate(2)
  tab.visit(address)
  tab
}

// Reloads the game as if this tab had saved the trail in `after`.
pub fn reopen(tab: BrowserTab, after: Str) {
  tab.store(:tab, "own_trail", "\"{after}\"")
  tab.reload()
}

// Each digit is the number on a card, which needn't be its digit in a trail.
pub fn play(tab: BrowserTab, cards: Str) {
  for number in cards.chars {
    tab.click(css(".choice:nth-child({number})"))
    wait(3s)
  }
}

// Plays the card that makes a trail's last choice, wherever it lies.
pub fn play_last_of(tab: BrowserTab, saved: Str) {
  trip = trail.follow(saved) else panic("a choice wasn't on offer")
  last = trip.steps.size - 1
  cards = layout.cards(trail.rewind(trip, last))
  position = cards.find(trip.steps[last].offer) else panic("a card was lost")
  play(tab, "{position + 1}")
}

pub fn dateline(tab: BrowserTab) -> Text { tab.texts(css(".stage hgroup p")).join("") }

pub fn clock(tab: BrowserTab) -> Text { tab.texts(css(".clock strong")).join("") }

// She promises at the thistle and the pit, borrows the dew and the sling, tips the cairn, and
// leaves the grub. The deeds end at 26, 50, 84, 115, 161 and 187 s, and she's at the locust at 206.
pub const to_the_locust = "1312121111131"

// She keeps five debts, takes the slip face past the pit, and is one road from home at 521 s, with
// 16 crumbs. That road takes 76 s.
pub const nearly_home = "131313111212131111111121"
