import test_tabs { css, open_blank_tab, open_tab }
import ./fixtures { first_answer, first_givens, first_herd }
import ./page_helpers { drawn_color, entry, guide, homes_with, paint, press_plate, shows_plates }

with test_tabs

test "the first herd is drawn with its givens, and a mark at every match" {
  tab = open_tab("/")
  expect tab.count(css(".animal")) == 5 and tab.count(css(".plate")) == 37
  expect shows_plates(tab, first_givens)
  expect tab.count(css(".plate .given")) == 11

  // These were worked out from the answer. The third animal starts a column in.
  matches = ["0 7", "5 12", "8 15", "14 21", "16 24", "20 28", "24 32", "25 33"]
  expect tab.count(css(".mark")) == matches.size
  for plates in matches { expect tab.count(css(".mark[data-plates='{plates}']")) == 1 }
}

test "the README's example goes as it's shown" {
  tab = open_tab(first_herd)
  tab.click("Hint")
  expect guide(tab) == ["This plate can only be blue", "A mark joins it to the blue plate above."]
  tab.click("Color it in")
  press_plate(tab, 2)
  expect shows_plates(tab, "BBR..G. B..RR.R. ...B... ..B..R.. .G..B..")
  expect tab.is_visible("1 of 27 placed")

  tab.click(css(".panel li:last-child .entry"))
  expect guide(tab)[0] == "Blue-blue-blue could go in 8 places" and tab.count(css(".tag")) == 8
  tab.click("Put blue-blue-blue at plates 4–6 of animal 3")
  expect shows_plates(tab, "BBR..G. B..RR.R. ...BBB. ..B..R.. .G..B..")
  expect tab.is_visible("2 of 27 placed")
}

test "a repeated run lights up in both places, until one of them changes" {
  tab = open_tab("/")
  paint(tab, "..R.... ........ ....... ...BR...")
  expect homes_with(tab, ".repeat") == [0, 24]
  expect guide(tab) == ["Something clashes", "Blue-blue-red appears twice."]

  paint(tab, "..G")
  expect homes_with(tab, ".repeat").is_empty()
}

test "a pair that goes against its mark, or its lack of one, is pointed out" {
  tab = open_tab("/")
  paint(tab, "....... R")
  expect tab.count(css(".broken")) == 1 and tab.count(css(".mark.broken[data-plates='0 7']")) == 1
  expect guide(tab)[1] == "Plates joined by a mark must match."

  paint(tab, "....... BB")
  expect tab.count(css(".broken")) == 1 and tab.count(css(".no-mark[data-plates='1 8']")) == 1
  expect guide(tab)[1] == "Side-by-side plates with no mark must differ."
}

test "the card names each repeated run, and then each way in which pairs are broken" {
  tab = open_tab("/?level=easy&herd=1&colors=bbbbbgr-grrrrxrx-xxxbxxx-xxbxxrxx-xgxxbxx")
  expect guide(tab) == [
    "Something clashes",
    "Red-red-red appears twice. Blue-blue-blue appears 3 times. "
      + "Plates joined by a mark must match. Side-by-side plates with no mark must differ.",
  ]
}

test "the herd is solved by its last plate, and then left alone" {
  tab = open_tab("/")
  paint(tab, first_answer[..first_answer.size - 1] + "B")
  expect guide(tab)[0] == "Something clashes" and tab.count(css(".flush")) == 0

  paint(tab, first_answer)
  expect guide(tab)[0] == "Every flush, just once!"
  press_plate(tab, 2)
  expect shows_plates(tab, first_answer)
}

test "the solved herd ripples with its own colors" {
  tab = open_tab("/")
  paint(tab, first_answer)
  for (color, count) in [("red", 11), ("gold", 13), ("blue", 13)] {
    expect tab.count(css(".solved .flush[data-color='{color}']")) == count
  }
}

test "the help gives the rules, and keeps the game's keys from acting behind it" {
  tab = open_tab("/")
  tab.click("How to play")
  expect tab.has_text(css("dialog"), "Every match is marked.")
  expect tab.has_text(css("dialog"), "Pencil in what you've ruled out.")
  tab.press("h")
  tab.click("Back to the herd")
  expect tab.count(css("dialog")) == 0 and not tab.is_visible("Color it in")
}

test "the widest herd fits a small phone" {
  tab = open_tab("/?level=hard&herd=9999")
  tab.resize(340, 700)
  expect not tab.overflows_horizontally(css("html"))
}

test "a finger can color a plate, and choose a run and put it away again" {
  tab = open_blank_tab()
  tab.add_touch_screen()
  tab.resize(390, 800)
  tab.visit("/")
  tab.tap(css("#plate-17"))
  expect drawn_color(tab, 17) == "red"

  tab.tap(css(entry("blue-blue-blue")))
  expect homes_with(tab, ".tag") == [0, 18, 22, 23, 32, 33, 34]
  tab.tap(css(entry("blue-blue-blue")))
  expect homes_with(tab, ".tag").is_empty()
}

test "pressing things at random never breaks the page" {
  set_time_limit(120s)
  open_tab(each("/", "/?level=hard&herd=2")).run_random_steps(60)
}
