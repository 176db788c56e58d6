// Where the player picks the morning for a new ant.
import ../game
import ../rules/calendar { Morning, mornings }
import ./wording

pub view Chooser() {
  var typed = ""
  var is_refused = false

  fn go_to(morning: Morning) {
    (@typed, @is_refused) = ("", false)
    game.start_on(morning)
  }

  fn go_to_typed() {
    if calendar.typed(@typed) is some(morning) { go_to(morning) } else { @is_refused = true }
  }

  <section class="chooser" aria-label="Choose a morning">
    <p class="today">
      <strong>{wording.dateline(game.trip.desert)}</strong>
      "The wind rearranges the desert each night."
    </p>
    <form on.submit={go_to_typed()}>
      <input
        aria-label="Morning"
        aria-invalid={@is_refused}
        inputmode="numeric"
        autocomplete="off"
        placeholder="1–{mornings}"
        value={edit @typed}
      />
      <button>"Go"</button>
      <button type="button" on.click={go_to(calendar.after(game.trip.desert.morning))}>
        "Next morning"
      </button>
    </form>
    if @is_refused {
      <p class="refusal" role="alert">"A morning is a whole number from 1 to {mornings}."</p>
    }
  </section>
}
