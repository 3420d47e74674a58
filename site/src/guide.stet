// The card beside the herd, which says whatever matters most just now.
import ./attention
import ./controls
import ./game
import ./hint_card { HintCard }
import ./navigation
import ./standings { standing_of }
import ./wording

pub view Guide() {
  live problems = wording.problems(game.board)

  <section class="panel guide" role="status">
    if game.is_solved {
      <h2>"Every flush, just once!"</h2>
      <p>"All 27 runs have found their homes."</p>
      if game.puzzle_id.moved(1) is not none {
        <button class="primary small" on.click={navigation.move_on(1)}>"Next herd"</button>
      }
    } else if attention.hint is some(hint) {
      <HintCard hint={hint}/>
    } else if attention.chosen_run is some(run) {
      standing = standing_of(game.board, run)
      <h2>{wording.standing_headline(standing)}</h2>
      <p>{wording.standing_advice(game.herd, standing, controls.is_noting)}</p>
    } else if not @problems.is_empty() {
      <h2 class="alarm">"Something clashes"</h2>
      <p>{@problems.join(" ")}</p>
    } else if controls.is_noting {
      <h2>"Notes are on"</h2>
      <p>
        "Press a blank plate to cross out a color, or choose a run and press a tag to cross out "
        "that home. Turn Notes off to color plates again."
      </p>
    } else {
      <h2>"Press a plate to color it"</h2>
      <p>
        "Make each run of three appear once, reading head to tail. Plates above and below each "
        "other match where there's an = mark, and differ where there isn't."
      </p>
    }
  </section>
}
