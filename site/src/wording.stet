// The sentences that the page says about a puzzle. People count animals and plates from 1.
import ./board { Board }
import ./herd { Herd }
import ./moves { Move }
import ./rules { homes_of }
import ./runs { Run, all_runs }
import ./standings { Standing }

const no_home_for_notes = "Your notes leave it nowhere to go"

pub fn plate_label(board: Board, plate: Int) -> Text {
  herd = board.puzzle.herd
  color = board.plates[plate].map(it => it.name) else "blank"
  var label = "Animal {animal_number(herd, plate)}, plate {place_on_back(herd, plate)}: {color}"
  if board.is_given(plate) { label += ", given" }
  crossed = board.crossed_colors(plate).map(it => it.name)
  if not crossed.is_empty() { label += ", {crossed.join(" and ")} crossed out" }
  for pair in herd.pairs.filter(pair => pair.is_marked) {
    if pair.lower == plate { label += ", matches above" }
    if pair.upper == plate { label += ", matches below" }
  }

  label
}

pub fn tag_label(herd: Herd, run: Run, home: Int, is_crossed: Bool, is_noting: Bool) -> Text {
  name = note_name(herd, :place_run(home, run))
  if is_crossed { return "Restore {name}, which is crossed out" }
  if is_noting { "Cross out {name}" } else { "Put {name}" }
}

pub fn standing_label(standing: Standing) -> Text {
  name = capitalized(standing.run.name())
  match standing.status {
    :unused => "{name} could go in {standing.homes.size.with_noun("place", "places")}"
    :stranded => "{name} has nowhere to go"
    :crossed_out => "{name}: {no_home_for_notes}"
    :placed => "{name} is placed"
    :repeated => "{name} appears {times(standing.homes.size)}"
  }
}

// The card has room for one line, so where that can't name the run, its advice does.
pub fn standing_headline(standing: Standing) -> Text {
  if standing.status == :crossed_out { no_home_for_notes } else { standing_label(standing) }
}

pub fn standing_advice(herd: Herd, standing: Standing, is_noting: Bool) -> Text {
  name = capitalized(standing.run.name())
  match standing.status {
    :unused => {
      effect = if is_noting { "cross that home out" } else { "put it there" }
      restoring = if standing.tags != standing.homes {
        ", or a crossed-out one to restore it"
      } else {
        ""
      }

      "Each tag points to the middle plate of a home for it. Press a tag to {effect}{restoring}."
    }
    :crossed_out => if standing.tags.is_empty() {
      "{name} needs a color that you've crossed out."
    } else {
      "{name} needs a home. Press a crossed-out tag to restore it."
    }
    :stranded => "Every run needs a home, so one of your plates has to change."
    :placed => "It's at {home_name(herd, standing.homes[0])}."
    :repeated => "It can only have one home."
  }
}

// One sentence for each run that's repeated, and one for each way in which pairs are broken.
pub fn problems(board: Board) -> List<Text> {
  var sentences = List<Text>()
  for run in all_runs {
    count = homes_of(board.puzzle.herd, board.plates, run).size
    if count > 1 {
      sentences.push("{capitalized(run.name())} appears {times(count)}.")
    }
  }

  broken = board.broken_pairs()
  if broken.any(pair => pair.is_marked) { sentences.push("Plates joined by a mark must match.") }
  if broken.any(pair => not pair.is_marked) {
    sentences.push("Side-by-side plates with no mark must differ.")
  }

  sentences
}

pub fn note_name(herd: Herd, note: Move) -> Text {
  match note {
    :color_plate(plate, color) => "{color.name} on {plate_name(herd, plate)}"
    :place_run(home, run) => "{run.name()} at {home_name(herd, home)}"
  }
}

pub fn plate_name(herd: Herd, plate: Int) -> Text {
  "plate {place_on_back(herd, plate)} of animal {animal_number(herd, plate)}"
}

pub fn home_name(herd: Herd, home: Int) -> Text {
  first = place_on_back(herd, home)
  "plates {first}–{first + 2} of animal {animal_number(herd, home)}"
}

fn animal_number(herd: Herd, plate: Int) -> Int { herd.spots[plate].animal + 1 }

fn place_on_back(herd: Herd, plate: Int) -> Int {
  spot = herd.spots[plate]
  spot.column - herd.animals[spot.animal].column + 1
}

fn times(count: Int) -> Text {
  if count == 2 { "twice" } else { "{count} times" }
}

pub fn capitalized(words: Str) -> Text { words[..1].upper_ascii() + words[1..] }
