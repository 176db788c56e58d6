// The figures that lie over the picture: the time that's left, and what she carries.
import ../game
import ../motion
import ../rules/desert { Gift }
import ../rules/sun { noon }

pub view Gauges() {
  // The seconds that are shown as gone catch up with the journey's as she moves.
  live elapsed = F64(game.before.now) + F64(game.trip.now - game.before.now) * motion.progress
  live seconds_left = noon - @elapsed.round().to_int_clamped(0, noon)

  <div class="gauges">
    <p class="clock" class.urgent={@seconds_left <= 90} role="timer">
      <strong>"{@seconds_left} s"</strong>" to noon"
    </p>
    <ul aria-label="What she carries">
      if game.trip.load > 0 {
        <li class="load">{game.trip.load.with_noun("crumb", "crumbs")}</li>
      }
      for gift in Gift.all {
        if game.trip.holds(gift) {
          <li>{gift.label}<span class="wide-only">": {gift.effect.lower_ascii()}"</span></li>
        }
      }
    </ul>
  </div>
}
