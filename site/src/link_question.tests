import test_tabs { css, open_tab, wait }
import ./fixtures {
  first_answer, first_givens, first_herd, link_question, link_with_a_red, with_a_gold, with_a_red,
  with_red_and_gold,
}
import ./page_helpers {
  begin_first_herd, cross_out, drawn_notes, guide, paint, shows_begun, shows_plates,
}

with test_tabs

test "once the player says so, a link replaces their colors, and one undo brings them back" {
  own = each(with_a_gold, first_answer)
  tab = open_tab("/")
  paint(tab, own)
  tab.visit(link_with_a_red)
  tab.click("Use the link's")
  expect shows_plates(tab, with_a_red) and tab.count(css(".toast")) == 0

  tab.click("Undo")
  expect shows_plates(tab, own) and tab.is_disabled("Undo")
  tab.reload()
  expect shows_plates(tab, own)
}

test "a link asks before it replaces the player's colors, and only a yes does that" {
  first = open_tab("/")
  begin_first_herd(first)
  unanswered = open_tab(link_with_a_red)
  expect shows_begun(first) and shows_begun(unanswered) and unanswered.is_visible(link_question)
  unanswered.close()
  expect shows_begun(first) and first.is_enabled("Undo")
  first.reload()
  expect shows_begun(first)

  second = open_tab(link_with_a_red)
  second.click("Keep mine")
  expect not second.is_visible(link_question) and second.address() == first_herd
  expect shows_begun(first) and shows_begun(second) and second.is_disabled("Undo")

  second.visit(link_with_a_red)
  second.click("Use the link's")
  expect not second.is_visible(link_question)
  for tab in [first, second] {
    expect shows_plates(tab, with_a_red) and drawn_notes(tab, 6) == [:red]
  }

  second.click("Undo")
  expect shows_begun(first) and shows_begun(second) and second.is_disabled("Undo")
}

test "a link only asks if it would change or blank a color of the player's own" {
  others = "xxxrrxrx-xxxbxxx-xxbxxrxx-xgxxbxx"
  tab = open_tab("/")
  paint(tab, with_a_red)
  tab.visit(link_with_a_red)
  expect not tab.is_visible(link_question) and tab.is_disabled("Undo")

  tab.visit("{first_herd}&colors=bbrgxgx-{others}")
  expect not tab.is_visible(link_question) and tab.count(css(".toast")) == 0
  expect shows_plates(tab, with_red_and_gold)
  tab.click("Undo")
  expect shows_plates(tab, with_a_red) and tab.is_disabled("Undo")

  tab.visit("{first_herd}&colors=bbbxxgx-{others}")
  expect tab.is_visible(link_question)
  tab.click("Keep mine")

  paint(tab, first_answer)
  tab.visit("{first_herd}&colors=bbxxxgx-{others}")
  expect tab.is_visible(link_question)
  tab.press("escape")
  expect not tab.is_visible(link_question) and guide(tab)[0] == "Every flush, just once!"
}

test "a yes replaces whatever another tab has done meanwhile, as one step that keeps its notes" {
  first = open_tab("/")
  paint(first, with_a_gold)
  second = open_tab(link_with_a_red)
  begin_first_herd(first)
  expect shows_begun(second)
  second.click("Use the link's")
  expect shows_plates(first, with_a_red) and drawn_notes(first, 6) == [:red]
  second.click("Undo")
  expect shows_begun(first)
}

test "notes alone aren't asked about, and a question outlasts another tab's starting over" {
  first = open_tab("/")
  first.click("Notes")
  cross_out(first, 3, [:blue])
  first.visit(link_with_a_red)
  expect not first.is_visible(link_question) and first.is_disabled("Undo")
  expect shows_plates(first, with_a_red) and drawn_notes(first, 3) == [:blue]

  second = open_tab("{first_herd}&colors=bbbxxgx-xxxrrxrx-xxxbxxx-xxbxxrxx-xgxxbxx")
  expect second.is_visible(link_question)
  first.click("Start over")
  expect shows_plates(second, first_givens) and second.count(css(".note")) == 0
  expect second.is_visible(link_question)

  second.click("Use the link's")
  for tab in [first, second] {
    expect shows_plates(tab, "BBB..G. ...RR.R. ...B... ..B..R.. .G..B..")
    expect tab.is_disabled("Undo")
  }
}

test "the game's keys do nothing behind the question, and Enter keeps the player's colors" {
  tab = open_tab("/")
  begin_first_herd(tab)
  tab.visit(link_with_a_red)
  for key in ["h", "f", "enter"] { tab.press(key) }
  expect shows_begun(tab) and not tab.is_visible(link_question)
}

test "the question and its buttons are in view, and cover none of the player's colors" {
  (width, height) = each((1366, 768), (992, 768), (740, 800), (360, 640))
  tab = open_tab("/")
  tab.resize(width, height)
  begin_first_herd(tab)
  tab.visit(link_with_a_red)
  wait(1s)
  boxes = tab.bounding_boxes(css(".question, .question h2, .question button"))
  expect boxes.size == 4
  expect boxes.all(box => 0.0 <= box.y and box.y + box.height <= F64(height))
  expect boxes.all(box => 0.0 <= box.x and box.x + box.width <= F64(width))
  expect not tab.bounding_boxes(css(".plate .shape")).any(plate => plate.overlaps(boxes[0]))
}
