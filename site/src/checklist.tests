import test_tabs { BrowserTab, css, open_tab }
import ./page_helpers { first_answer, guide, homes_with, paint, shows_plates }

with test_tabs

fn entry(run: Str) -> Text { "[data-run='{run}']" }

fn count_of(tab: BrowserTab, run: Str) -> Text { tab.texts(css("{entry(run)} .count")).join("") }

// These were worked out apart from the page. Home 7 has blank plates but isn't here, since its
// second plate would be blue under an unmarked blue.
const homes_for_all_blue = [0, 16, 17, 18, 22, 23, 32, 33, 34]

test "the checklist has every run once, with none placed at first" {
  tab = open_tab("/")
  expect tab.count(css(".entry")) == 27 and tab.is_visible("0 of 27 placed")
  expect tab.count(css(entry("gold-red-blue"))) == 1
}

test "an unused run shows where it could go, on its map and on the herd" {
  tab = open_tab("/")
  expect count_of(tab, "blue-blue-blue") == "{homes_for_all_blue.size}"
  expect homes_with(tab, "{entry("blue-blue-blue")} .lit") == homes_for_all_blue
  expect homes_with(tab, ".offer").is_empty()

  tab.click(css(entry("blue-blue-blue")))
  expect homes_with(tab, ".offer") == homes_for_all_blue
}

test "hovering shows a run's homes for as long as the mouse is there" {
  tab = open_tab("/")
  tab.hover(css(entry("blue-blue-blue")))
  expect homes_with(tab, ".offer") == homes_for_all_blue
  tab.hover(css("h1"))
  expect homes_with(tab, ".offer").is_empty()
}

test "a run that's chosen by keyboard gets put down, though the mouse rests on another" {
  tab = open_tab("/")
  tab.hover(css(entry("blue-blue-gold")))
  tab.press_in(css(entry("blue-blue-blue")), "enter")
  tab.press("enter")
  expect shows_plates(tab, "BBB..G. ...RR.R. ...B... ..B..R.. .G..B..")
}

test "pressing a tag puts the run there, and checks it off" {
  tab = open_tab("/")
  tab.click(css(entry("blue-blue-blue")))
  tab.click("Put blue-blue-blue at plates 4–6 of animal 3")
  expect shows_plates(tab, "BB...G. ...RR.R. ...BBB. ..B..R.. .G..B..")
  expect count_of(tab, "blue-blue-blue") == "✓" and tab.is_visible("1 of 27 placed")
  expect homes_with(tab, ".offer").is_empty()

  tab.click("Blue-blue-blue is placed")
  expect homes_with(tab, ".found") == [18]
  expect guide(tab) == ["Blue-blue-blue is placed", "It's at plates 4–6 of animal 3."]
}

test "a repeated run isn't counted as placed" {
  tab = open_tab("/")
  paint(tab, "..R.... ........ ....... ...BR...")
  expect count_of(tab, "blue-blue-red") == "×2"
  expect homes_with(tab, "{entry("blue-blue-red")} .lit") == [0, 24]

  // The one that's placed is blue-red-red, on the fourth animal.
  expect tab.is_visible("1 of 27 placed")
}

test "a run that appears three times is counted, and lit in all three places" {
  tab = open_tab("/")
  paint(tab, "..R.... ........ ...BBR. ...BR...")
  tab.click("Blue-blue-red appears 3 times")
  expect count_of(tab, "blue-blue-red") == "×3"
  expect homes_with(tab, ".repeat") == [0, 18, 24] and homes_with(tab, ".found") == [0, 18, 24]
  expect guide(tab) == ["Blue-blue-red appears 3 times", "It can only have one home."]
}

test "a run that's left with no home says so" {
  tab = open_tab("/")
  paint(tab, first_answer[..first_answer.size - 1] + "B")
  tab.click("Blue-gold-red has nowhere to go")
  expect count_of(tab, "blue-gold-red") == "0"
  expect guide(tab)[1] == "Every run needs a home, so one of your plates has to change."

  paint(tab, first_answer)
  expect tab.is_visible("27 of 27 placed")
}
