// What the page tests share. They write a journey in one of two ways, which look alike:
// - A `trail` is what the game saves and links (trail.stet).
// - `keys` are the numbers on the cards, as a player presses or clicks them.
// The two differ at a place, where the cards are sorted by their cost.
import test_tabs { BrowserTab, css, open_blank_tab, wait }
import ./rules/layout
import ./trail as trails

// The game opens as if the trail had been saved on an earlier visit. Few frames are drawn, so that
// a whole journey is quick to play.
pub fn open_game(trail: Str = "", address: Str = "/") -> BrowserTab {
  tab = open_blank_tab()
  tab.store(:local, "trail", "\"{trail}\"")
  tab.set_frame_rate(2)
  tab.visit(address)
  tab
}

// Reloads the game as if this tab had saved the trail.
pub fn reopen(tab: BrowserTab, trail: Str = "") {
  tab.store(:tab, "own_trail", "\"{trail}\"")
  tab.reload()
}

// Presses one key, such as "2" or "enter", and waits until she has stopped.
pub fn press_key(tab: BrowserTab, key: Str) {
  tab.press(key)
  wait(3s)
}

// Presses a number key for each turn. Any spaces are only for reading.
pub fn press_keys(tab: BrowserTab, keys: Str) {
  for key in keys.replace(" ", "").chars { press_key(tab, "{key}") }
}

// Clicks the card that each key is printed on.
pub fn click_cards(tab: BrowserTab, keys: Str) {
  for key in keys.chars {
    tab.click(css(".choice:nth-child({key})"))
    wait(3s)
  }
}

// Clicks the card that makes a trail's last choice, wherever it lies.
pub fn click_last_of(tab: BrowserTab, trail: Str) {
  trip = trails.follow(trail) else panic("a choice wasn't on offer")
  last = trip.steps.size - 1
  cards = layout.cards(trails.rewind(trip, last))
  position = cards.find(trip.steps[last].offer) else panic("a card was lost")
  click_cards(tab, "{position + 1}")
}

// Each key is pressed, so that the page's own keys have their chance to hear it.
pub fn enter_morning(tab: BrowserTab, typed: Str) {
  tab.type("Morning", "")
  for key in typed.chars { tab.press_in("Morning", "{key}") }
  tab.press_in("Morning", "enter")
  wait(3s)
}

pub fn dateline(tab: BrowserTab) -> Text { tab.texts(css(".stage hgroup p")).join("") }

pub fn clock(tab: BrowserTab) -> Text { tab.texts(css(".clock strong")).join("") }

pub fn chart_rows(tab: BrowserTab) -> Text {
  tab.texts(css(".chart text[text-anchor=end]")).join(" ")
}

// The color at so many pixels from a canvas's top left, written as the drawings write it.
pub fn pixel(tab: BrowserTab, canvas: Str, x: F64, y: F64) -> Text {
  color = tab.color_at(css(canvas), x, y)
  "#{color.r.hex(2)}{color.g.hex(2)}{color.b.hex(2)}"
}
