// The sentences that the page says about a puzzle. People count animals and plates from 1.
import ./board { Board }
import ./herd { Herd, Pair }
import ./rules { homes_of }
import ./runs { all_runs }

pub fn plate_label(board: Board, plate: Int) -> Text {
  herd = board.puzzle.herd
  color = board.plates[plate].map(it => it.name) else "blank"
  var label = "Animal {animal_number(herd, plate)}, plate {place_on_back(herd, plate)}: {color}"
  if board.is_given(plate) { label += ", given" }
  for pair in herd.pairs.filter(pair => pair.is_marked) {
    if pair.lower == plate { label += ", matches above" }
    if pair.upper == plate { label += ", matches below" }
  }

  label
}

// One sentence for each run that's repeated, and one for each way in which pairs are broken.
pub fn problems(board: Board) -> List<Text> {
  var sentences = List<Text>()
  for run in all_runs {
    count = homes_of(board.puzzle.herd, board.plates, run).size
    if count > 1 {
      sentences.push("{capitalized(run.name())} appears {times(count)}.")
    }
  }

  broken = board.broken_pairs()
  if broken.any(pair => pair.is_marked) { sentences.push("Plates joined by a mark must match.") }
  if broken.any(pair => not pair.is_marked) {
    sentences.push("Side-by-side plates with no mark must differ.")
  }

  sentences
}

fn animal_number(herd: Herd, plate: Int) -> Int { herd.spots[plate].animal + 1 }

fn place_on_back(herd: Herd, plate: Int) -> Int {
  spot = herd.spots[plate]
  spot.column - herd.animals[spot.animal].column + 1
}

fn times(count: Int) -> Text {
  if count == 2 { "twice" } else { "{count} times" }
}

fn capitalized(words: Str) -> Text { words[..1].upper_ascii() + words[1..] }
