import ./generator { generate }
import ./helpers { read_run }
import ./moves { obstacle_to }
import ./runs { Color }
import ./hints { follow, hint_for }
import ./levels { Level }

test "a run that would differ across a mark is explained by that mark" {
  // Only the first plate of the second animal is joined to the given blue plate above it.
  board = Board(generate(:easy, 1))
  move = Move.place_run(7, read_run("RRR"))
  obstacle = obstacle_to(board.puzzle.herd, board.plates, move) else panic("it fits")
  expect against_homes(board, Reason { obstacle, ruled_out: [move] })
    == "Here it wouldn't match the blue plate above, despite the mark."
}

test "from any state of play, hints can be put into words and lead to the answer" (
  number: u16,
  scribbles: List<(u8, Color)>,
) {
  var board = Board(generate(Level.all[number % 3], number))
  for (pick, color) in scribbles { board.paint(pick % board.plates.size, color) }

  while hint_for(board) is some(hint) {
    if hint is :next_step(deduction) { expect not sentences(board, deduction).is_empty() }
    before = copy board.plates
    follow(edit board, hint)
    expect board.plates != before
  }

  expect board.is_solved()
}
