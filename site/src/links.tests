import test_tabs { css, open_tab }
import ./fixtures {
  first_answer, first_givens, first_herd, letters_with_a_red, link_question, link_with_a_red,
  solved_link, with_a_gold, with_a_red,
}
import ./generator { generate }
import ./helpers { careless_play, link_letters, read_plates }
import ./page_helpers {
  cross_out, drawn_color, drawn_notes, guide, homes_with, paint, shows_plates,
}

test "each plate is a letter, and a hyphen parts the animals" {
  herd = generate(:easy, 1).herd
  plates = read_plates(with_a_red)
  expect write_colors(herd, plates) == letters_with_a_red
  expect read_colors(herd, letters_with_a_red) == plates
}

test "any point of a careless game is written as the tests write it, and read back" {
  number = each(1..=9)
  for board in careless_play(u16(number), number) {
    herd = board.puzzle.herd
    letters = link_letters(board)
    expect write_colors(herd, board.plates) == letters
    expect read_colors(herd, letters) == board.plates
  }
}

test "colors in any other form aren't read" {
  letters: Text = each(
    "",
    "bbrxxgx-xxxrrxrx-xxxbxxx-xxbxxrxx-xgxxbx",
    "bbrqxgx-xxxrrxrx-xxxbxxx-xxbxxrxx-xgxxbxx",
    "bbréxgx-xxxrrxrx-xxxbxxx-xxbxxrxx-xgxxbx",
    "bbrxxg-xxxxrrxrx-xxxbxxx-xxbxxrxx-xgxxbxx",
    "xxxxgxgxxrx-xrgxbxgxxrx-xrxxbggrxrx",
    "{letters_with_a_red}x",
    "{letters_with_a_red}-",
    "-{letters_with_a_red}",
    letters_with_a_red.upper_ascii(),
    letters_with_a_red.replace("-", ""),
    letters_with_a_red.replace("-", "--"),
  )
  expect read_colors(generate(:easy, 1).herd, letters) is none
}

test "a link's colors are shown and saved as the player's own, and leave the address"
    with test_tabs {
  tab = open_tab(link_with_a_red)
  expect shows_plates(tab, with_a_red) and tab.count(css("#plate-2 .given")) == 0
  expect tab.count(css(".note")) == 0 and tab.is_visible("1 of 27 placed")
  expect tab.address() == first_herd
  expect tab.is_disabled("Undo") and not tab.is_visible(link_question)

  tab.reload()
  expect shows_plates(tab, with_a_red)
  tab.right_click(css("#plate-2"))
  tab.reload()
  expect shows_plates(tab, first_givens)
}

test "a link's colors stay with its herd, and aren't taken again on coming back" with test_tabs {
  tab = open_tab(link_with_a_red)
  tab.right_click(css("#plate-2"))
  tab.click("Following herd")
  expect shows_plates(tab, "....BB. .B....G. .G.GB.. ...RB... G....R.")
  tab.click("Previous herd")
  expect shows_plates(tab, first_givens)
}

test "a link's wrong plates light up, and Hint points them out" with test_tabs {
  tab = open_tab("{first_herd}&colors=bbbbxgx-xxxrrxrx-xxxbxxx-xxbxxrxx-xgxxbxx")
  expect homes_with(tab, ".repeat") == [0, 1]
  expect guide(tab) == ["Something clashes", "Blue-blue-blue appears twice."]
  tab.click("Hint")
  expect guide(tab)[0] == "2 plates are wrong"
}

test "a link can carry a solved herd" with test_tabs {
  tab = open_tab(solved_link)
  expect shows_plates(tab, first_answer) and guide(tab)[0] == "Every flush, just once!"
}

const ignored_links: List<Text> = [
  "/?level=easy&herd=1&colors=",
  "/?level=easy&herd=1&colors=bbrxxgx-xxxrrxrx-xxxbxxx-xxbxxrxx-xgxxbx",
  "/?level=easy&herd=1&colors=bbrqxgx-xxxrrxrx-xxxbxxx-xxbxxrxx-xgxxbxx",
  "/?level=easy&herd=1&colors=bbrxxg-xxxxrrxrx-xxxbxxx-xxbxxrxx-xgxxbxx",
  "/?level=easy&herd=0&colors=bbrxxgx-xxxrrxrx-xxxbxxx-xxbxxrxx-xgxxbxx",
  "/?colors=bbrxxgx-xxxrrxrx-xxxbxxx-xxbxxrxx-xgxxbxx",
  "/?level=easy&herd=1&colors=%FF%",
  // These two change a given, and blank one.
  "/?level=easy&herd=1&colors=rbrxxgx-xxxrrxrx-xxxbxxx-xxbxxrxx-xgxxbxx",
  "/?level=easy&herd=1&colors=bbrxxgx-xxxrrxrx-xxxbxxx-xxbxxrxx-xgxxxxx",
]

test "colors that weren't copied from the link's herd are ignored, and what's saved is kept"
    with test_tabs {
  link = ignored_links[each(0..ignored_links.size)]
  tab = open_tab(link)
  expect shows_plates(tab, first_givens) and tab.address() == first_herd

  paint(tab, with_a_gold)
  tab.visit(link)
  expect shows_plates(tab, with_a_gold) and tab.address() == first_herd
  expect tab.is_disabled("Undo") and not tab.is_visible(link_question)
}

test "a link to the colors that the player has already leaves nothing to undo" with test_tabs {
  tab = open_tab("/")
  paint(tab, with_a_red)
  tab.visit(link_with_a_red)
  expect shows_plates(tab, with_a_red)
  expect tab.is_disabled("Undo") and not tab.is_visible(link_question)
}

test "a link keeps the player's notes, and their other herds" with test_tabs {
  tab = open_tab("/?level=hard&herd=4")
  paint(tab, "B")
  tab.click("Easy")
  tab.click("Notes")
  for plate in [2, 3] { cross_out(tab, plate, [:blue]) }

  tab.visit(link_with_a_red)
  expect shows_plates(tab, with_a_red)
  expect drawn_notes(tab, 2).is_empty() and drawn_notes(tab, 3) == [:blue]
  tab.right_click(css("#plate-2"))
  expect drawn_notes(tab, 2) == [:blue]
  tab.click("Hard")
  expect drawn_color(tab, 0) == "blue"
}

test "a link's colors reach a tab that's on the same herd, and so does undoing them"
    with test_tabs {
  first = open_tab("/")
  paint(first, with_a_gold)
  first.click("Hint")
  second = open_tab(link_with_a_red)
  second.click("Use the link's")
  expect shows_plates(first, with_a_red) and first.count(css(".hint")) == 0
  second.click("Undo")
  expect shows_plates(first, with_a_gold)
}

test "a link's colors are shown even when nothing can be saved" with test_tabs {
  tab = open_tab("/")
  tab.set_storage_full(true)
  tab.visit(link_with_a_red)
  expect shows_plates(tab, with_a_red) and tab.address() == first_herd
}
