// What the player has asked to be shown, which is a hint or a run's homes. None of it is saved.
import ./hints { Hint }
import ./runs { Run }

// A hint lasts until the board changes.
pub var hint: Hint? = none

// The run that was pressed in the checklist, and the one that the mouse is over.
pub var chosen_run: Run? = none
var previewed_run: Run? = none

// The run whose homes are pointed out on the herd. While the card is about a hint or a chosen run,
// that has the herd to itself, wherever the mouse lies.
pub live shown_run = if @hint is none { @chosen_run else @previewed_run } else { none }

pub fn show_hint(take shown: Hint?) {
  @hint = shown
  @chosen_run = none
}

pub fn drop_hint() { @hint = none }

pub fn toggle_run(run: Run) {
  @chosen_run = if @chosen_run == run { none } else { run }
  @hint = none
}

pub fn preview_run(run: Run?) { @previewed_run = run }

pub fn dismiss() {
  @hint = none
  @chosen_run = none
}
