// The turn in hand: where she is, what she finds, and what she can do about it.
import ../game
import ../places/sahara
import ../questions
import ../rules/calendar { Weather }
import ../rules/desert { Couplet }
import ../rules/journey { Journey, Offer }
import ../rules/way_home
import ./chart { Chart }
import ./presses { CardButton }
import ./verse { Verse }
import ./wording

// The offer whose card is under the pointer or has the focus, which the chart previews.
var considered: Offer? = none

live preview = if @considered is some(offer) { game.trip.after(offer) } else { none }

pub view Turn() {
  <section class="turn" tabindex="-1" aria-label="This turn">
    <div aria-live="polite"><Story trip={game.trip} key={game.trip.steps.size}/></div>
    <div class="cards" key={game.trip.steps.size}>
      for i, offer in game.cards key i { <Card offer={offer} number={i + 1}/> }
      if game.trip.steps.is_empty() { <Briefing weather={game.trip.desert.weather()}/> }
    </div>
  </section>
  <aside>
    <Chart trip={game.trip} preview={@preview}/>
    if not game.trip.steps.is_empty() {
      <button class="link small" on.click={questions.start_over()}>"Start over"</button>
    }
  </aside>
}

table deeds_in(weather: Weather) -> Str {
  :fair         => "topple, borrow, promise and leave things for later"
  :baked_ground => "borrow, promise and leave things for later"
  :drought      => "topple, promise and leave things for later"
  :ill_will     => "topple, borrow and leave things for later"
  :crows        => "topple, borrow and promise"
}

view Briefing(weather: Weather) {
  <p class="briefing">
    <strong>"Find food, and be home by noon. "</strong>
    "On the way out you'll {deeds_in(weather)}. Then you'll meet the same six places in reverse, laden, and each deed will have ripened into help or trouble. "
    "The clock moves only when you choose."
  </p>
}

view Story(trip: Journey) {
  <div class="story">
    <header>
      <p class="eyebrow">{chapter(trip)}</p>
      <h2>{sahara.name_of(trip.desert, trip.stop)}</h2>
      if trip.steps.is_empty() {
        weather = trip.desert.weather()
        <p class="weather"><strong>"{weather.label}: "</strong>"{weather.effect}."</p>
      }
      if trip.return_scene() is some(scene) {
        mark = trip.marks[trip.stop - 1]
        <p class="cause">
          <strong class="omen {scene.omen.name}">{scene.omen.name}</strong>
          <span>"{trip.now - mark.left_at} s ago: {mark.deed.label}"</span>
        </p>
      }
    </header>
    <Verse couplets={lines(trip)}/>
    if not way_home.is_left(trip) { <p class="lost">"No way home is left"</p> }
  </div>
}

fn chapter(trip: Journey) -> Text {
  if trip.stop == 0 { return "Ten minutes to noon" }
  if trip.stop == trip.desert.far_end() { return "The turning" }
  way = if trip.is_homeward() { "home" } else { "out" }
  "The way {way} · place {trip.stop} of {trip.desert.places.size}"
}

// The scene that she faces, or else what she has just done about it.
fn lines(trip: Journey) -> List<Couplet> {
  if trip.stop == 0 { return sahara.setting_out }
  if trip.return_scene() is some(scene) { return [scene.verse] }
  if trip.stop == trip.desert.far_end() { return [trip.burden?.verse else sahara.far_end] }
  if trip.phase == :scene { return [trip.desert.places[trip.stop - 1].verse] }
  reply = trip.visits.last()?.reply else return [trip.marks[trip.stop - 1].deed.verse]
  [reply.verse]
}

view Card(offer: Offer, number: Int) {
  live card = wording.card(game.trip, offer)

  <CardButton
    offer={offer}
    class="plain choice"
    data-kind={@card.kind}
    on.pointermove={@considered = offer}
    on.pointerleave={@considered = none}
    on.focus={@considered = offer}
    on.blur={@considered = none}
  >
    <span class="kind"><kbd aria-hidden="true">"{number}"</kbd>{@card.kind}</span>
    <span class="cost">"{offer.seconds} s"</span>
    <span class="label">{@card.label}</span>
    if not @card.hint.is_empty() { <span class="hint">{@card.hint}</span> }
    <span class="notes">
      for i, note in @card.notes key i {
        <span class="note {note.tone.name}-note">{note.text}</span>
      }
    </span>
  </CardButton>
}
