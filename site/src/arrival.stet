// Opens the first herd, before anything is drawn.
import ./address
import ./game
import ./link_question
import ./navigation
import ./puzzle_ids { PuzzleId }

// A link to a herd takes the place of whichever the player was at.
fn first_id() -> PuzzleId { address.named_herd() else game.saved.latest() }

task arrive {
  // A browser may load a link that the player never opens, so a page that's out of sight is only
  // drawn. Other tabs may have played on by the time that it's seen.
  if not Window.is_visible() { game.show(first_id()) }
  while not Window.is_visible() { await Window.wait_for(["visibilitychange"]) }

  // Opening the herd takes the colors out of the address.
  linked_colors = address.linked_colors()
  navigation.open(first_id())
  if linked_colors is some(letters) { link_question.take_or_ask(letters) }

  // Back can open this herd again without loading the page.
  loop {
    await Window.wait_for(["pageshow"])
    game.saved.visit(game.puzzle_id)
  }
}
