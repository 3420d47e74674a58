// Tests write a herd as letters, with a space between animals and a dot for a blank plate.
import random
import ./board { Board }
import ./generator { generate }
import ./herd { Animal, Herd }
import ./levels { Level }
import ./puzzle_ids { PuzzleId }
import ./runs { Color, Run, all_runs }

// Three animals that have each run exactly once between them.
pub const sample_answer = "RRRGRRBRGGR GRGBRBGRBBG BGGGBGBBBRR"

pub fn read_plates(letters: Str) -> List<Color?> { letters.replace(" ", "").bytes.map(read_color) }

table read_color(letter: u8) -> Color? {
  'R'  => :red
  'G'  => :gold
  'B'  => :blue
  else => none
}

pub fn read_run(letters: Str) -> Run {
  [some(first), some(second), some(third)] = read_plates(letters) else panic("it isn't a run")
  Run { first, second, third }
}

// A herd whose animals all start in the first column, with marks where these colors match.
pub fn herd_for(answer: Str) -> Herd {
  var herd = Herd(answer.words().list().map(row => Animal { column: 0, plate_count: row.size }))
  herd.mark_matches(read_plates(answer).filter_map(color => color))
  herd
}

pub fn write_plates(herd: Herd, plates: [Color?]) -> Text {
  var letters = ""
  for plate, color in plates {
    if plate > 0 and herd.spots[plate].animal != herd.spots[plate - 1].animal { letters.add(" ") }
    letters.add(color.map(it => it.name[..1].upper_ascii()) else ".")
  }

  letters
}

// The board's colors as a link should carry them.
pub fn link_letters(board: Board) -> Text {
  write_plates(board.puzzle.herd, board.plates).lower_ascii().replace(".", "x").replace(" ", "-")
}

// The herd that the drawn games below are played on.
pub fn id_of(number: Int) -> PuzzleId { PuzzleId { level: Level.all[number % 3], number } }

// The boards that a player goes through by coloring a herd correctly, in an order that `seed`
// picks.
pub fn states_of_play(number: u16, seed: Int) -> List<Board> {
  var board = Board(generate(Level.all[number % 3], number)), rng = random.new(seed)
  var order = List.filled_by(board.plates.size, plate => plate)
  rng.shuffle(edit order)

  var states = List<Board>()
  for plate in order {
    if board.is_given(plate) { continue }
    states.push(board)
    board.paint(plate, board.puzzle.answer[plate])
  }

  states
}

// A game in which from none to four plates in every ten are wrong, as `seed` picks.
pub fn careless_play(number: u16, seed: Int) -> List<Board> {
  var rng = random.new(seed), states = states_of_play(number, seed)
  slips_in_ten = rng.below(5)
  for edit board in states {
    for plate in 0..board.plates.size {
      if board.plates[plate] is none or rng.below(10) >= slips_in_ten { continue }
      board.paint(plate, rng.choice(Color.all.filter(it => it != board.puzzle.answer[plate])))
    }
  }

  states
}

// The same plates, with notes that `seed` picks. Those were made first, so some of them are asleep.
pub fn with_notes_all_over(plain: Board, seed: Int) -> Board {
  var rng = random.new(seed), noted = Board(plain.puzzle)
  for _ in 0..20 {
    noted.cross_out(:color_plate(rng.below(plain.plates.size), Color.all[rng.below(3)]))
  }

  for _ in 0..300 {
    noted.cross_out(:place_run(plain.puzzle.herd.homes[rng.below(27)], all_runs[rng.below(27)]))
  }

  Board.resume(plain.puzzle, plain.plates, noted.notes)
}

// Spoils the text at this point, in one of four ways. The last cuts it short.
pub fn spoil(text: Str, at: Int, way: Int) -> Text {
  text[..at] + match way {
    0 => "#{text[at + 1..]}"
    1 => "]{text[at..]}"
    2 => "null,{text[at..]}"
    else => ""
  }
}
