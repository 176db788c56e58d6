// The pause in which each choice is acted out.
import browser
import ./rules/journey { Choice }

// How much of the latest choice has been acted out, from 0 to 1.
pub var progress = 1.0

pub live is_moving = @progress < 1.0

// For someone who has asked for less motion, the picture cuts from scene to scene, and nothing
// sways.
pub var is_calm = Window.matches_media("(prefers-reduced-motion: reduce)")

pub action act_out(choice: Choice) {
  restart if running

  milliseconds = if @is_calm { 500.0 } else { milliseconds_for(choice) }
  @progress = 0.0
  var last_frame = await Window.next_frame()
  while @progress < 1.0 {
    frame = await Window.next_frame()
    @progress = min(@progress + (frame - last_frame) / milliseconds, 1.0)
    last_frame = frame
  }
}

pub fn cut_short() {
  act_out.stop()
  @progress = 1.0
}

table milliseconds_for(choice: Choice) -> F64 {
  :run or :cut(_) => 2000.0
  :shed           => 600.0
  else            => 1400.0
}
