// Asks before a link's colors replace the player's own.
import widgets/dialog
import ./game
import ./links { must_ask }

// A link's colors, while the player is being asked about them.
var linked_colors: Text? = none

pub fn take_or_ask(letters: Str) {
  if must_ask(game.board, letters) {
    @linked_colors = letters
  } else {
    game.take_link_colors(letters)
  }
}

pub fn keep_own_colors() { @linked_colors = none }

fn use_linked_colors() {
  if @linked_colors.take() is some(letters) { game.take_link_colors(letters) }
}

pub view LinkQuestion() {
  if @linked_colors is not none {
    <dialog.AlertDialog class="question" aria-labelledby="question" on.close={keep_own_colors()}>
      <h2 id="question">"Replace your colors with the link's?"</h2>
      <div class="answers">
        <button autofocus on.click={keep_own_colors()}>"Keep mine"</button>
        <button class="primary" on.click={use_linked_colors()}>"Use the link's"</button>
      </div>
    </dialog.AlertDialog>
  }
}
