// The chart of her thread. One unit across is one second, and each stop has a row.
import ../places/sahara
import ../rules/desert { Desert, Gift }
import ../rules/journey { Journey }
import ../rules/sun { noon }
import ../rules/thread

const row = 42

// `preview` is the journey as it would be after the choice that's being considered.
pub view Chart(trip: Journey, preview: Journey? = none) {
  live roads = thread.roads_home(trip)

  <figure class="chart">
    <svg
      viewBox="-96 -22 726 368"
      role="img"
      aria-label="Her thread through the places, against the clock"
    >
      <Grid desert={trip.desert}/>
      if preview is some(after) { <g class="preview"><Thread trip={after}/></g> }
      <g class="actual"><Thread trip={trip}/></g>
      if @roads is some(seconds) {
        <line class="roads" x1={trip.now} y1={trip.stop * row} x2={trip.now + seconds} y2="0"/>
      }
    </svg>
    <figcaption>
      <span><i class="help"></i>"Help"</span>
      <span><i class="trouble"></i>"Trouble"</span>
      if @roads is some(seconds) {
        <span class="forecast" class.too-far={trip.now + seconds > noon}>
          <i class="dashes"></i>"With this load, the roads home take {seconds} s"
          if has_help_on_the_road(trip) { " if she keeps what she borrowed" }
        </span>
      } else if not trip.is_over() {
        <span>"Each deed ripens along its row."</span>
      }
    </figcaption>
  </figure>
}

// The forecast counts on her gifts all the way home. Only the blade's work is done by then.
fn has_help_on_the_road(trip: Journey) -> Bool {
  Gift.all.any(gift => gift != :blade and trip.holds(gift))
}

view Grid(desert: Desert) {
  for stop in 0..=desert.far_end() {
    <line class="rule" x1="0" x2={noon} y1={stop * row} y2={stop * row}/>
    <text x="-14" y={stop * row + 6} text-anchor="end">
      {sahara.name_of(desert, stop).cut_last(' ').1 else ""}
    </text>
  }
  for seconds in 0..noon by 100 {
    <line class="rule" x1={seconds} x2={seconds} y1="0" y2="308"/>
    <text x={seconds} y="334" text-anchor="middle">"{noon - seconds} s"</text>
  }
  <line class="noon" x1={noon} x2={noon} y1="-12" y2="308"/>
  <text class="noon" x={noon} y="334" text-anchor="middle">"Noon"</text>
}

view Thread(trip: Journey) {
  live knots = thread.knots(trip)

  for i, band in thread.bands(trip) key i {
    <rect
      class={if band.omen == :help { "help" } else { "trouble" }}
      x={band.from}
      y={band.stop * row - 10}
      width={band.to - band.from}
      height="20"
      rx="3"
    />
  }
  <polyline points={@knots.map(knot => "{knot.seconds},{knot.stop * F64(row)}").join(" ")}/>
  if @knots.last() is some(end) {
    <circle cx={end.seconds} cy={end.stop * F64(row)} r="8"/>
  }
}
