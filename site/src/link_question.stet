// Asks before a link's colors replace the player's own.
import widgets/dialog
import ./game

pub view LinkQuestion() {
  if game.is_asking {
    <dialog.AlertDialog
      class="question"
      aria-labelledby="question"
      on.close={game.keep_own_colors()}
    >
      <h2 id="question">"Replace your colors with the link's?"</h2>
      <div class="answers">
        <button autofocus on.click={game.keep_own_colors()}>"Keep mine"</button>
        <button class="primary" on.click={game.use_offered_colors()}>"Use the link's"</button>
      </div>
    </dialog.AlertDialog>
  }
}
