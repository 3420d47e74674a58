// A hint in words. Its reasons have the same numbers as their pins on the herd.
import ./controls
import ./deductions { Deduction }
import ./explanations
import ./game
import ./hints { Hint }
import ./moves { Move }
import ./wording

// A longer list of wrong notes would crowd out the checklist, so it's only read aloud.
const most_notes_listed = 3

pub view HintCard(hint: Hint) {
  match hint {
    :mistakes(plates) => <Mistakes plates={plates}/>
    :wrong_notes(notes) => <WrongNotes notes={notes}/>
    :next_step(deduction) => <NextStep deduction={deduction}/>
  }
}

view Mistakes(plates: [Int]) {
  is_one = plates.size == 1
  names = plates.map(plate => wording.plate_name(game.herd, plate))

  <h2 class="alarm">
    if is_one { "One plate is wrong" } else { "{plates.size} plates are wrong" }
  </h2>
  <p>"The herd can't be finished with what's ringed."</p>
  <div class="sr-only">"That's {names.join(", ")}."</div>
  <button class="primary small" on.click={controls.follow_hint()}>
    if is_one { "Clear it" } else { "Clear them" }
  </button>
}

view WrongNotes(notes: [Move]) {
  is_one = notes.size == 1
  names = notes.map(note => wording.note_name(game.herd, note))

  <h2 class="alarm">
    if is_one { "One note is wrong" } else { "{notes.size} notes are wrong" }
  </h2>
  <p>"The solution needs what's ringed."</p>
  <p class.sr-only={notes.size > most_notes_listed}>"That's {names.join(", and ")}."</p>
  <button class="primary small" on.click={controls.follow_hint()}>
    if is_one { "Remove it" } else { "Remove them" }
  </button>
}

view NextStep(deduction: Deduction) {
  <h2>{explanations.headline(deduction)}</h2>
  <div class="sr-only">{explanations.whereabouts(game.board, deduction.move)}</div>
  <ol>
    for index, sentence in explanations.sentences(game.board, deduction) key index {
      <li class.pinned={deduction.reasons[index].obstacle is not :other_color}>{sentence}</li>
    }
  </ol>
  <button class="primary small" on.click={controls.follow_hint()}>"Color it in"</button>
}
