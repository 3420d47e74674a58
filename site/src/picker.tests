import test_tabs { css, open_tab }
import ./fixtures { first_answer, with_a_red }
import ./page_helpers { entry, guide, paint, shows_plates }

with test_tabs

const fourth_hard_givens = "..G........ ........R.. ....GBBR..."

test "a link opens its puzzle, and the address follows the one that's open" {
  tab = open_tab("/?level=hard&herd=4")
  expect shows_plates(tab, fourth_hard_givens) and tab.is_visible("Herd 4")
  tab.click("Previous herd")
  expect tab.address() == "/?level=hard&herd=3"
}

test "each level remembers its herd, and each herd its colors" {
  tab = open_tab("/?level=hard&herd=4")
  tab.click("Easy")
  paint(tab, "..R")
  tab.click("Following herd")
  expect shows_plates(tab, "....BB. .B....G. .G.GB.. ...RB... G....R.")
  tab.click("Previous herd")
  tab.click("Hard")
  expect shows_plates(tab, fourth_hard_givens)
  tab.click("Easy")
  expect shows_plates(tab, with_a_red)
}

test "a hint or a chosen run doesn't carry over to a smaller herd" {
  tab = open_tab("/")
  tab.click(each("Hint", css(entry("blue-blue-blue"))))
  tab.click("Hard")
  expect guide(tab)[0] == "Press a plate to color it"
  expect tab.count(css(".hint")) == 0 and tab.count(css(".plate")) == 33
}

test "a solved herd leads on to the next, and stays solved" {
  tab = open_tab("/")
  paint(tab, first_answer)
  tab.click("Next herd")
  expect tab.is_visible("Herd 2") and tab.is_visible("0 of 27 placed")
  tab.click("Previous herd")
  expect guide(tab)[0] == "Every flush, just once!"
}

test "the open level's button changes nothing, and the brush and Notes last until a reload" {
  tab = open_tab("/")
  paint(tab, "..R")
  for button in ["Notes", "Hint", "Easy"] { tab.click(button) }
  expect guide(tab)[0] == "This plate can only be blue" and tab.is_enabled("Undo")

  tab.click("Following herd")
  expect tab.attribute("Paint red", "aria-pressed") == "true"
  expect guide(tab)[0] == "Notes are on" and tab.is_disabled("Undo")

  tab.reload()
  expect tab.attribute("Cycle through the colors", "aria-pressed") == "true"
  expect tab.attribute(css(".notes"), "aria-checked") == "false"
}

test "the last herd leads on to no other, even once it's solved" {
  tab = open_tab("/?level=easy&herd=9999&colors=ggbbbgb-gbrgrggr-rgbgrrb-grbrbggg-rbbrrrg")
  expect guide(tab)[0] == "Every flush, just once!"
  expect not tab.is_visible("Next herd") and tab.is_disabled("Following herd")
  tab.click("Previous herd")
  expect tab.address() == "/?level=easy&herd=9998"
}
