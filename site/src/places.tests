import random
import test_tabs { css, open_tab }
import ./page_helpers { drawn_color, paint, press_plate }

with test_tabs

test "changing a herd makes it the player's place again, after a glance at another" {
  (in_same_tab, is_note) = each((true, false), (false, false), (false, true))
  tab = open_tab("/?level=easy&herd=12")
  paint(tab, "R")
  if in_same_tab {
    tab.visit("/?level=easy&herd=500")
    tab.back()
  } else {
    open_tab("/?level=easy&herd=500").close()
  }

  if is_note { tab.click("Notes") }
  paint(tab, ".G")
  expect open_tab("/").address() == "/?level=easy&herd=12"
  tab.click("Medium")
  tab.click("Easy")
  expect tab.address() == "/?level=easy&herd=12"
}

test "a glance at another herd moves the player's place, if they only look at their own again" {
  tab = open_tab("/?level=easy&herd=12")
  paint(tab, "R")
  tab.hide()
  open_tab("/?level=easy&herd=500").close()
  tab.show()
  expect open_tab("/").address() == "/?level=easy&herd=500"
}

type Doing = follow_link | come_back | pick_level | move_on | change | undo | look

test "whatever three tabs do, the player's place is the herd that they last opened or changed" {
  set_time_limit(120s)
  var rng = random.new(each(1..=3))
  tabs = [open_tab("/"), open_tab("/"), open_tab("/")]
  var open = [PuzzleId {}, PuzzleId {}, PuzzleId {}]

  // Each herd that has been opened or changed, in that order.
  var visits: List<PuzzleId> = [PuzzleId {}]
  for _ in 0..60 {
    (turn, level) = (rng.below(3), Level.all[rng.below(3)])
    tab = tabs[turn]
    var is_visit = true
    match Doing.all[rng.below(Doing.all.size)] {
      :follow_link => {
        open[turn] = PuzzleId { level, number: 1 + rng.below(4) }
        tab.visit("/?level={level.name}&herd={open[turn].number}")
      }
      :come_back => {
        tab.visit("/")
        open[turn] = visits[visits.size - 1]
      }
      :pick_level => {
        if level == open[turn].level { continue }
        tab.click(level.title)
        open[turn] = visits.last_where(id => id.level == level) else PuzzleId { level }
      }
      :move_on => {
        tab.click("Following herd")
        open[turn].number += 1
      }
      :change => {
        // That's a color or a note, as Notes is off or on.
        blank =
          List.filled_by(33, plate => plate).first_where(it => drawn_color(tab, it) == "blank")
        press_plate(tab, blank else panic("few plates have been colored"))
      }
      :undo => {
        is_visit = tab.is_enabled("Undo")
        tab.press_in(css("#plate-0"), "ctrl+z")
      }
      :look => {
        is_visit = false
        for button in ["Hint", "Copy link", "Notes"] { tab.click(button) }
      }
    }

    if is_visit { visits.push(open[turn]) }
    expect tab.address() == "/?level={open[turn].level.name}&herd={open[turn].number}"
  }
}
