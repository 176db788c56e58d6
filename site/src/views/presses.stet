// Which press plays a card: its number key, Enter, a click or a tap.
//
// Enter gets to the card that `enter.plays` picks in one of two ways. That card has the focus when
// it appears, and Enter then clicks it, as it would any button. If the player has since put the
// focus somewhere that isn't a control, `hear` plays the card instead.
import browser
import widgets/shortcuts
import ../game
import ../motion
import ../rules/journey { Offer }
import ./enter

live played_by_enter = enter.plays(game.trip)

// Each card has the number key that's printed on it.
live commands = List.filled_by(game.cards.size, position => shortcuts.Command {
  id: position,
  label: "Choice {position + 1}",
  keys: "{position + 1}",
})

var listener = shortcuts.Listener()

// The page passes on each key that goes down while it shows the game.
pub fn hear(event: KeyEvent) {
  // A key that's held down would go on to take choices that haven't been read.
  if event.repeat {
    if event.key == "Enter" { event.prevent_default() }
    return
  }

  if shortcuts.keys_of(event) == "enter" and not is_on_control(event) {
    if @played_by_enter is some(offer) { game.choose(offer) }
    return
  }

  position = @listener.press(event, @commands) else return
  game.choose(game.cards[position])
}

// A control has its own use for Enter. That includes a card, which plays itself.
fn is_on_control(event: KeyEvent) -> Bool {
  target = browser.event_of(event.handle)?.target?.as<Element>() else return false
  target.matches("button, a, input, select")
}

// A question lies over the cards, so the second half of a double tap on its button would fall on
// one. For this long after a question closes, a tap or a click is stray.
const stray_milliseconds = 1000.0

var question_closed_at: F64? = none

pub fn note_question_closed() { @question_closed_at = window.performance.now() }

// It goes by when the event happened, since a busy page may hear of it much later.
fn is_just_after_question(event: PointerEvent) -> Bool {
  @question_closed_at is some(closed) and event.time_stamp < closed + stray_milliseconds
}

// The button that plays an offer. `children` are the card's face.
pub view CardButton(offer: Offer, children: view(), ...button) {
  // A tap or a click that begins just after a question plays nothing, however long it's held. Nor
  // does it give the card the focus, which would leave it for Enter to play.
  var began_astray = false

  // A key's click has no count.
  fn is_stray(event: PointerEvent) -> Bool {
    event.click_count > 0 and (@began_astray or is_just_after_question(event))
  }

  <button
    ...
    disabled={motion.is_moving}
    autofocus={@played_by_enter == offer and not motion.is_moving}
    on.pointerdown={@began_astray = is_just_after_question(event)}
    on.mousedown={if is_stray(event) { event.prevent_default() }}
    on.click={if not is_stray(event) { game.choose(offer) }}
  >
    children()
  </button>
}
