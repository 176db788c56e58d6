import ./game
import ./views/gauges { Gauges }
import ./views/stage { Picture }
import ./views/turn { Turn }

view Page() {
  <main class="light">
    <div class="stage" id="top">
      <Picture/>
      <h1>"There and Back by Noon"</h1>
      <Gauges/>
    </div>
    if game.trip.is_over() {
      <button on.click={game.start_over()}>"Send out another ant"</button>
    } else {
      <div class="table"><Turn/></div>
    }
  </main>
}
