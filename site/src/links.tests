import ./generator { generate }
import ./helpers { careless_play, read_plates, write_plates }

const first_with_a_red = "bbrxxgx-xxxrrxrx-xxxbxxx-xxbxxrxx-xgxxbxx"

test "each plate is a letter, and a hyphen parts the animals" {
  herd = generate(:easy, 1).herd
  plates = read_plates("BBR..G. ...RR.R. ...B... ..B..R.. .G..B..")
  expect write_colors(herd, plates) == first_with_a_red
  expect read_colors(herd, first_with_a_red) == plates
}

test "any point of a careless game is written as the tests write it, and read back" {
  number = each(1..=9)
  for board in careless_play(u16(number), number) {
    herd = board.puzzle.herd
    letters = write_plates(herd, board.plates).lower_ascii().replace(".", "x").replace(" ", "-")
    expect write_colors(herd, board.plates) == letters
    expect read_colors(herd, letters) == board.plates
  }
}

test "colors in any other form aren't read" {
  letters: Text = each(
    "",
    "bbrxxgx-xxxrrxrx-xxxbxxx-xxbxxrxx-xgxxbx",
    "bbrqxgx-xxxrrxrx-xxxbxxx-xxbxxrxx-xgxxbxx",
    "bbréxgx-xxxrrxrx-xxxbxxx-xxbxxrxx-xgxxbx",
    "bbrxxg-xxxxrrxrx-xxxbxxx-xxbxxrxx-xgxxbxx",
    "xxxxgxgxxrx-xrgxbxgxxrx-xrxxbggrxrx",
    "{first_with_a_red}x",
    "{first_with_a_red}-",
    "-{first_with_a_red}",
    first_with_a_red.upper_ascii(),
    first_with_a_red.replace("-", ""),
    first_with_a_red.replace("-", "--"),
  )
  expect read_colors(generate(:easy, 1).herd, letters) is none
}
