// Notes on plates. Plate 2 of the first herd is blank, and red in the solution.
import test_tabs { BrowserTab, css, open_tab, role }
import ./fixtures { first_answer, first_givens }
import ./page_helpers {
  cross_out, drawn_color, drawn_notes, guide, paint, press_plate, shows_plates,
}
import ./runs { Color }

with test_tabs

fn open_with_notes_on() -> BrowserTab {
  tab = open_tab("/")
  tab.click("Notes")
  tab
}

fn is_noting(tab: BrowserTab) -> Bool { tab.attribute(role(:switch), "aria-checked") == "true" }

test "the switch and N both flip Notes, which leaves a hint up and is nothing to undo" {
  tab = open_tab("/")
  expect not is_noting(tab)
  tab.click("Notes")
  expect is_noting(tab) and guide(tab)[0] == "Notes are on"
  tab.click("Hint")
  tab.press("n")
  expect not is_noting(tab) and tab.is_visible("Color it in") and tab.is_disabled("Undo")
}

test "a color's key crosses it out or restores it, and the plate's label says which" {
  tab = open_tab("/")
  tab.focus(css("#plate-2"))
  for key in ["n", "b", "r"] { tab.press(key) }
  expect drawn_notes(tab, 2) == [:red, :blue] and shows_plates(tab, first_givens)
  expect tab.is_focused("Animal 1, plate 3: blank, red and blue crossed out")
  tab.press("b")
  expect tab.is_focused("Animal 1, plate 3: blank, red crossed out")
}

test "a plate's last color can't be crossed out, and notes outlast a reload but the switch doesn't" {
  tab = open_with_notes_on()
  cross_out(tab, 2, [:blue, :gold, :red])
  expect drawn_notes(tab, 2) == [:gold, :blue] and drawn_color(tab, 2) == "blank"
  tab.click("Undo")
  expect drawn_notes(tab, 2) == [:blue]
  tab.reload()
  expect drawn_notes(tab, 2) == [:blue] and not is_noting(tab)
}

test "the cycling brush crosses out each color alone, and goes from two to none" {
  tab = open_with_notes_on()
  steps: List<List<Color>> = [[:red], [:gold], [:blue], []]
  for crossed in steps {
    press_plate(tab, 2)
    expect drawn_notes(tab, 2) == crossed and shows_plates(tab, first_givens)
  }

  spared = Color.all[each(0..3)]
  cross_out(tab, 2, Color.all.filter(color => color != spared))
  tab.click("Cycle through the colors")
  press_plate(tab, 2)
  expect drawn_notes(tab, 2).is_empty()
}

test "with Notes on, only the eraser does anything to a colored plate, and nothing to a given" {
  tab = open_with_notes_on()
  cross_out(tab, 2, [:blue])
  tab.click("Notes")
  paint(tab, "..R")
  tab.reload()
  tab.click("Notes")
  for brush in ["Cycle through the colors", "Paint red", "Paint blue"] {
    tab.click(brush)
    for plate in [0, 2] { press_plate(tab, plate) }
    expect tab.is_disabled("Undo")
  }

  tab.click("Erase")
  for plate in [0, 2] { press_plate(tab, plate) }
  expect shows_plates(tab, first_givens) and drawn_notes(tab, 2) == [:blue]
}

test "erasing a blank plate clears its notes in one step, with Notes on or off" {
  tab = open_with_notes_on()
  cross_out(tab, 3, [:red])
  cross_out(tab, 2, [:gold, :blue])
  if each(true, false) { tab.click("Notes") }
  tab.right_click(css("#plate-2"))
  expect drawn_notes(tab, 2).is_empty() and drawn_notes(tab, 3) == [:red]
  tab.click("Undo")
  expect drawn_notes(tab, 2) == [:gold, :blue]
}

test "a note reaches another tab, stays with its herd, and goes when the herd is started over" {
  (other, tab) = (open_tab("/"), open_with_notes_on())
  cross_out(tab, 2, [:blue])
  expect drawn_notes(other, 2) == [:blue]
  tab.click("Following herd")
  expect tab.count(css(".note")) == 0
  tab.click("Previous herd")
  expect drawn_notes(tab, 2) == [:blue]
  tab.click("Start over")
  expect tab.count(css(".note")) == 0 and other.count(css(".note")) == 0
  tab.click("Undo")
  expect drawn_notes(tab, 2) == [:blue]
}

test "a solved herd ignores note presses" {
  tab = open_tab("/")
  paint(tab, first_answer)
  tab.reload()
  tab.focus(css("#plate-2"))
  for key in ["n", "b", "space", "backspace"] { tab.press(key) }
  expect shows_plates(tab, first_answer) and tab.is_disabled("Undo")
}
