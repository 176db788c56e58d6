// The page's two questions, each of which is asked before a journey that's under way is given up.
import router
import widgets/dialog
import ./game
import ./rules/calendar { Morning }
import ./views/presses

pub action start_over() {
  skip if running

  if await confirm(
    "Start over?",
    detail: "This ant's saga will never be sung.",
    accept: "Send out another ant",
    decline: "Keep going",
  ) {
    game.start_over()
  }
}

// The question was about the ant who was shown when it was asked.
task withdraw_start_over {
  restart on game.times_caught_up

  start_over.stop()
}

// Leaves a linked saga for a new ant on its morning.
pub action try_morning(morning: Morning) {
  skip if running

  if game.is_under_way()
      and not await confirm(
        "Try morning {morning}?",
        detail: "You have an ant on her way, and her saga will never be sung.",
        accept: "Send out another ant",
        decline: "Keep my ant",
      ) {
    return
  }

  game.start_from_link(morning)
  router.push("?")
}

pub fn confirm(title: Str, detail: Str, accept: Str, decline: Str) -> Bool {
  closing = on_exit(() => presses.note_question_closed())
  await dialog.confirm(title, detail: detail, accept: accept, decline: decline)
}
