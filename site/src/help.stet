// The rules, each with a small picture, and the keys.
import icons { Icon }
import widgets/dialog
import widgets/shortcuts
import ./keyboard
import ./marks { Sign }
import ./plate { PlateShape, RunShape }
import ./runs { Color, Run }

const all_commands = keyboard.plate_commands + keyboard.page_commands
const example_back: List<Color> = [:red, :gold, :gold, :blue]

pub view Help() {
  var is_open = false

  <button
    class="ghost icon open"
    aria-label="How to play"
    data-tip="How to play"
    on.click={@is_open = true}
  >
    <Icon name={icons.circle_question_mark}/>
  </button>
  if @is_open {
    <dialog.Dialog class="help" aria-label="How to play" on.close={@is_open = false}>
      <h2 tabindex="-1" autofocus>"How to play"</h2>
      <Rules/>
      <details>
        <summary>"Keyboard"</summary>
        <shortcuts.Sheet commands={all_commands}/>
      </details>
      <button class="primary" on.click={@is_open = false}>"Back to the herd"</button>
    </dialog.Dialog>
  }
}

view Rules() {
  <ul>
    <li>
      <OverlapPicture/>
      <p>
        <strong>"Use all 27 runs, once each. "</strong>
        "A run is three neighboring plates, read from head to tail. Runs overlap, so these four "
        "plates make two. A run never continues onto the next animal."
      </p>
    </li>
    <li>
      <MarksPicture/>
      <p>
        <strong>"Every match is marked. "</strong>
        "Where two animals stand side by side, plates joined by a mark are the same color, and "
        "plates with no mark are different. Those with a white rim are given."
      </p>
    </li>
    <li>
      <svg viewBox="-140 -70 280 86" aria-hidden="true">
        <RunShape run={Run { first: :blue, second: :red, third: :blue }}/>
      </svg>
      <p>
        <strong>"You never need to guess. "</strong>
        "Look for a plate with one possible color, or a run with one possible home. The checklist "
        "counts the homes that each run has left. Press a run to see them on the herd."
      </p>
    </li>
    <li>
      <NotesPicture/>
      <p>
        <strong>"Pencil in what you've ruled out. "</strong>
        "Turn Notes on, or press N. A brush then crosses a color out on a blank plate, and pressing "
        "a run's tag crosses out that home. Press again to restore either, or erase a blank plate "
        "to clear its notes. The checklist leaves out what you've crossed out, and Hint tells you "
        "if a note is wrong. Notes hide while their plate is colored or their run is on the herd."
      </p>
    </li>
  </ul>
}

view OverlapPicture() {
  <svg viewBox="-44 -94 280 132" aria-hidden="true">
    for step, color in example_back key step {
      <g transform="translate({step * 64} 0)"><PlateShape color={color}/></g>
    }
    <path class="bracket" d="M -26 -74 v -12 h 180 v 12 M 38 18 v 12 h 180 v -12"/>
  </svg>
}

view NotesPicture() {
  <svg viewBox="-44 -68 164 84" aria-hidden="true">
    <PlateShape color={none} crossed={[:red]}/>
    <g transform="translate(76 0)"><PlateShape color={none} crossed={[:gold, :blue]}/></g>
  </svg>
}

view MarksPicture() {
  <svg viewBox="-90 -68 280 200" aria-hidden="true">
    <path class="bracket" d="M 0 8 v 50"/>
    <PlateShape color={:gold} is_given={true}/>
    <g transform="translate(0 32)"><Sign is_marked={true}/></g>
    <g transform="translate(0 120)"><PlateShape color={:gold}/></g>
    <g transform="translate(100 0)"><PlateShape color={:red}/></g>
    <g transform="translate(100 120)"><PlateShape color={:blue}/></g>
  </svg>
}
