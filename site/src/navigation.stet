// Going from one herd to another.
import ./address
import ./attention
import ./game
import ./levels { Level }
import ./link_question
import ./puzzle_ids { PuzzleId }

pub fn open(id: PuzzleId) {
  game.open(id)
  address.show(id)
  link_question.keep_own_colors()
  attention.dismiss()

  // The old checklist is removed, so it won't hear the mouse leave.
  attention.preview_run(none)
}

pub fn open_level(level: Level) {
  if level != game.puzzle_id.level { open(game.saved.latest_at(level)) }
}

pub fn move_on(steps: Int) {
  if game.puzzle_id.moved(steps) is some(id) { open(id) }
}
