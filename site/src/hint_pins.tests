import ./deductions { deduce }
import ./helpers { states_of_play }

test "a plate's two numbers never overlap" (number: u16, seed: Int) {
  pin_width = 28.0
  for board in states_of_play(number, seed) {
    for plate in 0..board.plates.size {
      deduction = deduce(board.puzzle.herd, board.plates, :color_of(plate)) else continue
      [one, two] = pin_points(board, deduction.reasons) else continue
      expect (one.x - two.x).abs() >= pin_width or (one.y - two.y).abs() >= pin_width
    }
  }
}
