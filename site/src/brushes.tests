// Coloring plates. What the brushes do with Notes on is in notes.tests.
import test_tabs { open_tab }
import ./fixtures { first_givens }
import ./page_helpers { drawn_color, press_plate, shows_plates }

with test_tabs

test "pressing a plate cycles through the colors, and back to blank" {
  tab = open_tab("/")
  for color in ["red", "gold", "blue", "blank"] {
    press_plate(tab, 2)
    expect drawn_color(tab, 2) == color
  }
}

test "a brush paints its color, and clears it at a second press" {
  tab = open_tab("/")
  tab.click("Paint blue")
  tab.click("Animal 2, plate 1: blank, matches above")
  tab.click("Animal 2, plate 1: blue, matches above")
  expect shows_plates(tab, first_givens)

  press_plate(tab, 7)
  tab.click("Erase")
  press_plate(tab, 7)
  expect shows_plates(tab, first_givens)
}

test "no brush changes a given plate" {
  tab = open_tab("/")
  for brush in ["Cycle through the colors", "Paint red", "Paint blue", "Erase"] {
    tab.click(brush)
    press_plate(tab, 0)
    expect shows_plates(tab, first_givens)
  }
}
