// A puzzle, and the colors that the player has put on it.
import ./herd { Pair }
import ./moves { Move, after_move, is_allowed, is_made, keeps }
import ./puzzles { Puzzle }
import ./rules { is_clash, is_repeat }
import ./runs { Color }

pub type Board { pub readonly puzzle: Puzzle, pub readonly plates: List<Color?> }
  // Nothing that the player does can change a given plate.
  claim keeps(@puzzle.givens, @plates)
  // Nor can it swap the puzzle for another.
  claim every method { @puzzle == old @puzzle }

pub fn Board.new(puzzle: Puzzle) -> Board {
  claim result.puzzle == puzzle and result.plates == puzzle.givens

  Board { puzzle, plates: puzzle.givens }
}

// Picks up a saved game. One that doesn't belong to this puzzle is ignored.
pub fn Board.resume(puzzle: Puzzle, saved: [Color?]) -> Board {
  claim result.puzzle == puzzle
  claim result.plates == if keeps(puzzle.givens, saved) { saved } else { puzzle.givens }

  if saved.size != puzzle.givens.size { return Board(puzzle) }
  for plate, given in puzzle.givens {
    if given is not none and given != saved[plate] { return Board(puzzle) }
  }

  Board { puzzle, plates: saved }
}

pub fn Board.is_given(self, plate: Int) -> Bool { @puzzle.givens[plate] is not none }

pub fn Board.paint(edit self, plate: Int, color: Color?) {
  require 0 <= plate < @plates.size
  claim @plates[plate] == (@puzzle.givens[plate] else color)
  claim every other in 0..@plates.size { other == plate or @plates[other] == old @plates[other] }

  if not @is_given(plate) { @plates[plate] = color }
}

pub fn Board.make(edit self, move: Move) {
  claim @plates == after_move(move, old @plates)
  claim keeps(old @plates, @plates)

  // Any move that the checklist offers gets made in full.
  claim if is_allowed(@puzzle.herd, old @plates, move) { is_made(move, @plates) }

  @plates = move.applied_to(@plates)
}

pub fn Board.is_solved(self) -> Bool {
  claim result == (@plates == @puzzle.answer)

  rules.is_solved(@puzzle.herd, @plates)
}

pub fn Board.repeated_homes(self) -> List<Int> {
  claim every home: Int {
    result.has(home) == (@puzzle.herd.homes.has(home) and is_repeat(@puzzle.herd, @plates, home))
  }

  // A player who has made no mistake is never told of a repeat.
  claim if keeps(@plates, @puzzle.answer) { result.is_empty() }

  rules.repeated_homes(@puzzle.herd, @plates)
}

pub fn Board.broken_pairs(self) -> List<Pair> {
  claim every pair: Pair {
    result.has(pair) == (@puzzle.herd.pairs.has(pair) and is_clash(pair, @plates))
  }

  claim if keeps(@plates, @puzzle.answer) { result.is_empty() }

  @puzzle.herd.pairs.filter(pair => rules.is_broken(pair, @plates))
}
