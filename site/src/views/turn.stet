// The turn in hand: where she is, what she finds, and what she can do about it.
import ../game
import ../motion
import ../places/sahara
import ../questions
import ../rules/calendar { Weather }
import ../rules/desert { Couplet }
import ../rules/journey { Journey, Offer }
import ../rules/way_home
import ./chart { Chart }
import ./enter
import ./verse { Verse }
import ./wording

// The offer whose card is under the pointer or has the focus, which the chart previews.
var considered: Offer? = none

live preview = if @considered is some(offer) { game.trip.after(offer) } else { none }

live played_by_enter = enter.plays(game.trip)

pub view Turn() {
  <section class="turn" tabindex="-1" aria-label="This turn">
    <div aria-live="polite"><Story trip={game.trip} key={game.trip.steps.size}/></div>
    <div class="cards" key={game.trip.steps.size}>
      for i, offer in game.cards key i { <Card offer={offer} number={i + 1}/> }
      if game.trip.steps.is_empty() { <Briefing weather={game.trip.desert.weather()}/> }
    </div>
  </section>
  <aside>
    <Chart trip={game.trip} preview={@preview}/>
    if not game.trip.steps.is_empty() {
      <button class="link small" on.click={give_up()}>"Start over"</button>
    }
  </aside>
}

action give_up() {
  skip if running

  if await questions.confirm(
    "Start over?",
    detail: "This ant's saga will never be sung.",
    accept: "Send out another ant",
    decline: "Keep going",
  ) {
    game.start_over()
  }
}

// The question was about the ant who was shown when it was asked.
task withdraw_question {
  restart on game.times_caught_up

  give_up.stop()
}

table deeds_in(weather: Weather) -> Str {
  :fair         => "topple, borrow, promise and leave things for later"
  :baked_ground => "borrow, promise and leave things for later"
  :drought      => "topple, promise and leave things for later"
  :ill_will     => "topple, borrow and leave things for later"
  :crows        => "topple, borrow and promise"
}

view Briefing(weather: Weather) {
  <p class="briefing">
    <strong>"Find food, and be home by noon. "</strong>
    "On the way out you'll {deeds_in(weather)}. Then you'll meet the same six places in reverse, laden, and each deed will have ripened into help or trouble. "
    "The clock moves only when you choose."
  </p>
}

view Story(trip: Journey) {
  <div class="story">
    <header>
      <p class="eyebrow">{chapter(trip)}</p>
      <h2>{sahara.name_of(trip.desert, trip.stop)}</h2>
      if trip.steps.is_empty() {
        weather = trip.desert.weather()
        <p class="weather"><strong>"{weather.label}: "</strong>"{weather.effect}."</p>
      }
      if trip.return_scene() is some(scene) {
        mark = trip.marks[trip.stop - 1]
        <p class="cause">
          <strong class="omen {scene.omen.name}">{scene.omen.name}</strong>
          <span>"{trip.now - mark.left_at} s ago: {mark.deed.label}"</span>
        </p>
      }
    </header>
    <Verse couplets={lines(trip)}/>
    if not way_home.is_left(trip) { <p class="lost">"No way home is left"</p> }
  </div>
}

fn chapter(trip: Journey) -> Text {
  if trip.stop == 0 { return "Ten minutes to noon" }
  if trip.stop == trip.desert.far_end() { return "The turning" }
  way = if trip.is_homeward() { "home" } else { "out" }
  "The way {way} · place {trip.stop} of {trip.desert.places.size}"
}

// The scene that she faces, or else what she has just done about it.
fn lines(trip: Journey) -> List<Couplet> {
  if trip.stop == 0 { return sahara.setting_out }
  if trip.return_scene() is some(scene) { return [scene.verse] }
  if trip.stop == trip.desert.far_end() { return [trip.burden?.verse else sahara.far_end] }
  if trip.phase == :scene { return [trip.desert.places[trip.stop - 1].verse] }
  reply = trip.visits.last()?.reply else return [trip.marks[trip.stop - 1].deed.verse]
  [reply.verse]
}

view Card(offer: Offer, number: Int) {
  live card = wording.card(game.trip, offer)

  // A tap or a click that begins just after a question plays nothing, however long it's held. Nor
  // does it give the card the focus, which would leave it for Enter to play.
  var began_astray = false

  // A key's click has no count.
  fn is_stray(event: PointerEvent) -> Bool {
    event.click_count > 0 and (@began_astray or questions.has_just_closed(event.time_stamp))
  }

  <button
    class="plain choice"
    data-kind={@card.kind}
    disabled={motion.is_moving}
    autofocus={@played_by_enter == offer and not motion.is_moving}
    on.pointerdown={@began_astray = questions.has_just_closed(event.time_stamp)}
    on.mousedown={if is_stray(event) { event.prevent_default() }}
    on.click={if not is_stray(event) { game.choose(offer) }}
    on.pointermove={@considered = offer}
    on.pointerleave={@considered = none}
    on.focus={@considered = offer}
    on.blur={@considered = none}
  >
    <span class="kind"><kbd aria-hidden="true">"{number}"</kbd>{@card.kind}</span>
    <span class="cost">"{offer.seconds} s"</span>
    <span class="label">{@card.label}</span>
    if not @card.hint.is_empty() { <span class="hint">{@card.hint}</span> }
    <span class="notes">
      for i, note in @card.notes key i {
        <span class="note {note.tone.name}-note">{note.text}</span>
      }
    </span>
  </button>
}
