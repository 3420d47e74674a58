import json
import ./generator { generate }
import ./helpers { read_run }
import ./saved_games { SavedGame }

// Plate 2 of this herd is blank, and plate 0 is given.
fn first_board() -> Board { Board(generate(:easy, 1)) }

test "a given, a colored plate and a plate's last color can't be crossed out" {
  var board = first_board()
  board.paint(3, :gold)
  for plate in [0, 2, 3] {
    for color in Color.all { board.cross_out(:color_plate(plate, color)) }
  }

  expect board.notes.keys() == [:color_plate(2, :red), :color_plate(2, :gold)]
}

test "a plate's notes sleep while it's colored, and don't stop it being painted" {
  var board = first_board()
  board.cross_out(:color_plate(2, :red))
  board.paint(2, :red)
  expect board.plates[2] == :red and board.crossed_colors(2).is_empty()
  board.paint(2, none)
  expect board.crossed_colors(2) == [:red]
}

test "a saved game keeps its sleeping notes too" {
  var board = first_board()
  board.cross_out(:color_plate(2, :gold))
  board.cross_out(:place_run(7, read_run("BBR")))
  board.paint(2, :red)
  saved = json.encode(SavedGame { plates: board.plates, notes: board.notes })
  read_back = json.decode<SavedGame>(saved)
  expect board.notes.size == 2
  expect Board.resume(board.puzzle, read_back.plates, read_back.notes) == board
}

test "saved notes that couldn't have been made are dropped, and the colors are kept" {
  impossible: List<List<Move>> = [
    [:color_plate(-1, :red)],
    [:color_plate(37, :red)],
    [:color_plate(0, :red)],
    [:place_run(5, read_run("RRR"))],
    Color.all.map(color => Move.color_plate(3, color)),
  ]
  var board = first_board()
  board.paint(2, :red)
  for notes in impossible {
    expect Board.resume(board.puzzle, board.plates, Set.of(notes)) == board
  }
}
