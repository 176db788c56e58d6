import widgets/shortcuts
import ./game
import ./views/book { Book }
import ./views/gauges { Gauges }
import ./views/stage { Picture }
import ./views/turn { Turn }

// Each card has the number key that's printed on it.
live commands = List.filled_by(game.trip.offers().size, pick => shortcuts.Command {
  id: pick,
  label: "Choice {pick + 1}",
  keys: "{pick + 1}",
})

var listener = shortcuts.Listener()

fn press(event: KeyEvent) {
  // A key that's held down would go on to take choices that haven't been read.
  if event.repeat { return }
  pick = @listener.press(event, @commands) else return
  game.choose(game.trip.offers()[pick])
}

view Page() {
  <main class="light" on.keydown={press(event)}>
    <div class="stage" id="top">
      <Picture/>
      <h1>"There and Back by Noon"</h1>
      <Gauges/>
    </div>
    if not game.trip.is_over() {
      <div class="table"><Turn/></div>
    } else if not game.is_moving {
      <Book trip={game.trip}>
        <button class="primary" on.click={game.start_over()}>"Send out another ant"</button>
      </Book>
    }
  </main>
}
