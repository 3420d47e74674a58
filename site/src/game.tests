import test_tabs { css, open_tab }
import ./fixtures { first_answer, first_givens }
import ./page_helpers { drawn_color, entry, guide, paint, press_plate, shows_plates }

with test_tabs

test "undo takes back a whole run at once, and redo puts it back" {
  tab = open_tab("/")
  tab.click(css(entry("blue-blue-blue")))
  tab.click("Put blue-blue-blue at plates 4–6 of animal 3")
  tab.click("Undo")
  expect shows_plates(tab, first_givens) and tab.is_disabled("Undo")
  tab.click("Redo")
  expect shows_plates(tab, "BB...G. ...RR.R. ...BBB. ..B..R.. .G..B..") and tab.is_disabled("Redo")
}

test "a press that changes nothing leaves nothing to undo" {
  tab = open_tab("/")
  press_plate(tab, 0)
  tab.right_click(css("#plate-2"))
  expect tab.is_disabled("Undo") and tab.is_disabled("Start over")
}

test "an undo is saved, and puts away a hint that relied on what was undone" {
  tab = open_tab("/")
  paint(tab, "..R")
  tab.click("Hint")
  tab.click("Undo")
  expect not tab.is_visible("Color it in")
  tab.reload()
  expect shows_plates(tab, first_givens)
}

test "a solved herd can be started over, and that can be undone" {
  tab = open_tab("/")
  paint(tab, first_answer)
  tab.click("Start over")
  expect shows_plates(tab, first_givens)
  tab.click("Undo")
  expect guide(tab)[0] == "Every flush, just once!"
}

test "undo doesn't reach back into another herd" {
  tab = open_tab("/")
  paint(tab, "..R")
  tab.click("Medium")
  expect tab.is_disabled("Undo")
}

test "undo can't erase another tab's work on this herd, but outlasts its work on another" {
  (first, second) = (open_tab("/"), open_tab("/"))
  paint(first, "..R")
  paint(open_tab("/?level=easy&herd=2"), "B")
  expect not first.is_disabled("Undo")
  paint(second, "...G")
  expect first.is_disabled("Undo") and drawn_color(first, 3) == "gold"
}
