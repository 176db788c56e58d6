import router
import widgets/dialog
import ./art/plates
import ./art/staging
import ./game
import ./motion
import ./questions
import ./rules/journey { Journey }
import ./trail
import ./views/afterword
import ./views/book { Book }
import ./views/chart { Chart }
import ./views/chooser { Chooser }
import ./views/gauges { Gauges }
import ./views/presses
import ./views/records { Records }
import ./views/stage { Picture }
import ./views/turn { Turn }
import ./views/wording

with afterword.Copier = afterword.BrowserCopier {}

// The cards know of every question's closing.
claim never uses dialog.confirm except [questions.confirm]

// A link can carry someone else's finished saga. Reading it leaves this browser's own game alone.
live shared = trail.follow_to_end(router.query("saga") else "")

view Page() {
  <main class="light" on.keydown={if @shared is none { presses.hear(event) }}>
    if @shared is some(trip) {
      <SharedSaga trip={trip} key={trail.of(trip)}/>
    } else {
      <Game key={game.times_caught_up}/>
    }
    <dialog.ConfirmDialog/>
  </main>
}

view Game() {
  task take_up { game.take_up_journey() }

  // On a small screen the cards are below the fold, and each choice plays out above them.
  task show_the_picture {
    restart on game.trip.steps.size

    Window.scroll_to("top")
  }

  <div class="stage" id="top">
    <Picture
      shot={staging.shot(
        game.before,
        game.trip,
        if motion.is_calm { 1.0 } else { motion.progress },
      )}
      trip={game.trip}
    />
    <hgroup><h1>"There and Back by Noon"</h1><p>{wording.dateline(game.trip.desert)}</p></hgroup>
    <Gauges/>
  </div>
  if router.query("saga") is not none {
    <p class="alert warning">"That link doesn't lead to a whole saga, so here is your own ant."</p>
  }
  if not game.trip.is_over() {
    <div class="table"><Turn/></div>
    if game.trip.steps.is_empty() { <Mornings/> }
  } else if not motion.is_moving {
    <Book trip={game.trip}><afterword.Verdict/><afterword.Buttons/></Book>
    <Mornings/>
    <div class="table"><afterword.Names/><Chart trip={game.trip}/></div>
  }
}

view Mornings() {
  <div class="mornings"><Chooser/><Records/></div>
}

view SharedSaga(trip: Journey) {
  <div class="stage">
    <Picture shot={plates.ending(trip)} trip={trip}/>
    <hgroup><h1>"There and Back by Noon"</h1></hgroup>
  </div>
  <Book trip={trip}>
    <div class="row centered">
      <a class="button primary" href="?">"Lead an ant of your own"</a>
      <button on.click={questions.try_morning(trip.desert.morning)}>"Try this morning"</button>
    </div>
  </Book>
}
