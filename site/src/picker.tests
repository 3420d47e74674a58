import random
import test_tabs { css, open_tab }
import ./fixtures { damage_warning, first_answer, first_givens, with_a_red, with_red_and_gold }
import ./page_helpers {
  drawn_color, entry, guide, open_older_save, paint, press_plate, shows_plates,
}
import ./puzzle_ids { PuzzleId }

with test_tabs

const fourth_hard_givens = "..G........ ........R.. ....GBBR..."

test "a link opens its puzzle, and the address follows the one that's open" {
  tab = open_tab("/?level=hard&herd=4")
  expect shows_plates(tab, fourth_hard_givens) and tab.is_visible("Herd 4")
  tab.click("Previous herd")
  expect tab.address() == "/?level=hard&herd=3"
}

test "a link that makes no sense opens the first puzzle" {
  tab = open_tab(
    each("/?level=hard&herd=0", "/?level=epic&herd=2", "/?herd=x", "/?level=hard&herd=10000")
  )
  expect shows_plates(tab, first_givens) and tab.is_disabled("Previous herd")
}

test "each level remembers its herd, and each herd its colors" {
  tab = open_tab("/?level=hard&herd=4")
  tab.click("Easy")
  paint(tab, "..R")
  tab.click("Following herd")
  expect shows_plates(tab, "....BB. .B....G. .G.GB.. ...RB... G....R.")
  tab.click("Previous herd")
  tab.click("Hard")
  expect shows_plates(tab, fourth_hard_givens)
  tab.click("Easy")
  expect shows_plates(tab, with_a_red)
}

test "a later visit picks up where the last left off" {
  tab = open_tab("/?level=hard&herd=4")
  paint(tab, "B")
  tab.close()
  expect shows_plates(open_tab("/"), "B.G........ ........R.. ....GBBR...")
}

test "a hint or a chosen run doesn't carry over to a smaller herd" {
  tab = open_tab("/")
  tab.click(each("Hint", css(entry("blue-blue-blue"))))
  tab.click("Hard")
  expect guide(tab)[0] == "Press a plate to color it"
  expect tab.count(css(".hint")) == 0 and tab.count(css(".plate")) == 33
}

test "a solved herd leads on to the next, and stays solved" {
  tab = open_tab("/")
  paint(tab, first_answer)
  tab.click("Next herd")
  expect tab.is_visible("Herd 2") and tab.is_visible("0 of 27 placed")
  tab.click("Previous herd")
  expect guide(tab)[0] == "Every flush, just once!"
}

test "the open level's button changes nothing, and the brush and Notes last until a reload" {
  tab = open_tab("/")
  paint(tab, "..R")
  for button in ["Notes", "Hint", "Easy"] { tab.click(button) }
  expect guide(tab)[0] == "This plate can only be blue" and tab.is_enabled("Undo")

  tab.click("Following herd")
  expect tab.attribute("Paint red", "aria-pressed") == "true"
  expect guide(tab)[0] == "Notes are on" and tab.is_disabled("Undo")

  tab.reload()
  expect tab.attribute("Cycle through the colors", "aria-pressed") == "true"
  expect tab.attribute(css(".notes"), "aria-checked") == "false"
}

test "the last herd leads on to no other, even once it's solved" {
  tab = open_tab("/?level=easy&herd=9999&colors=ggbbbgb-gbrgrggr-rgbgrrb-grbrbggg-rbbrrrg")
  expect guide(tab)[0] == "Every flush, just once!"
  expect not tab.is_visible("Next herd") and tab.is_disabled("Following herd")
  tab.click("Previous herd")
  expect tab.address() == "/?level=easy&herd=9998"
}

test "two tabs share a puzzle's colors, and keep to their own puzzles" {
  (first, second, third) = (open_tab("/"), open_tab("/"), open_tab("/?level=hard&herd=4"))
  second.click("Hint")
  paint(first, "..R")
  expect not second.is_visible("Color it in")
  paint(third, "B")
  paint(second, "...G")
  expect shows_plates(first, with_red_and_gold)
  third.reload()
  expect shows_plates(third, "B.G........ ........R.. ....GBBR...")
}

test "a saved game that doesn't fit its puzzle is ignored" {
  all_red = List.filled(37, `"red"`).join(",")
  tab = open_older_save(
    each("nonsense", `{"plates":{"easy-1":["red"]}}`, `{"plates":{"easy-1":[` + all_red + `]}}`)
  )
  expect shows_plates(tab, first_givens) and tab.is_visible(damage_warning)
}

test "a game that was saved before there were notes opens with its colors, and no notes" {
  // This is just what the page wrote then.
  saved = `{"recent":[{"level":"easy","number":1}],"plates":{"easy-1":["blue","blue","red",null,`
    + `null,"gold",null,null,null,null,"red","red",null,"red",null,null,null,null,"blue",null,null,`
    + `null,null,null,"blue",null,null,"red",null,null,null,"gold",null,null,"blue",null,null]}}`
  tab = open_older_save(saved)
  expect shows_plates(tab, with_a_red) and tab.count(css(".note")) == 0
  expect not tab.is_visible(damage_warning)
}

test "the game goes on when nothing can be saved" {
  tab = open_tab("/")
  tab.set_storage_full(true)
  paint(tab, "..RG")
  expect shows_plates(tab, with_red_and_gold)
}

test "changing a herd makes it the player's place again, after a glance at another" {
  (in_same_tab, is_note) = each((true, false), (false, false), (false, true))
  tab = open_tab("/?level=easy&herd=12")
  paint(tab, "R")
  if in_same_tab {
    tab.visit("/?level=easy&herd=500")
    tab.back()
  } else {
    open_tab("/?level=easy&herd=500").close()
  }

  if is_note { tab.click("Notes") }
  paint(tab, ".G")
  expect open_tab("/").address() == "/?level=easy&herd=12"
  tab.click("Medium")
  tab.click("Easy")
  expect tab.address() == "/?level=easy&herd=12"
}

test "a glance at another herd moves the player's place, if they only look at their own again" {
  tab = open_tab("/?level=easy&herd=12")
  paint(tab, "R")
  tab.hide()
  open_tab("/?level=easy&herd=500").close()
  tab.show()
  expect open_tab("/").address() == "/?level=easy&herd=500"
}

type Doing = follow_link | come_back | pick_level | move_on | change | undo | look

test "whatever three tabs do, the player's place is the herd that they last opened or changed" {
  set_time_limit(120s)
  var rng = random.new(each(1..=3))
  tabs = [open_tab("/"), open_tab("/"), open_tab("/")]
  var open = [PuzzleId {}, PuzzleId {}, PuzzleId {}]

  // Each herd that has been opened or changed, in that order.
  var visits: List<PuzzleId> = [PuzzleId {}]
  for _ in 0..60 {
    (turn, level) = (rng.below(3), Level.all[rng.below(3)])
    tab = tabs[turn]
    var is_visit = true
    match Doing.all[rng.below(Doing.all.size)] {
      :follow_link => {
        open[turn] = PuzzleId { level, number: 1 + rng.below(4) }
        tab.visit("/?level={level.name}&herd={open[turn].number}")
      }
      :come_back => {
        tab.visit("/")
        open[turn] = visits[visits.size - 1]
      }
      :pick_level => {
        if level == open[turn].level { continue }
        tab.click(level.title)
        open[turn] = visits.last_where(id => id.level == level) else PuzzleId { level }
      }
      :move_on => {
        tab.click("Following herd")
        open[turn].number += 1
      }
      :change => {
        // That's a color or a note, as Notes is off or on.
        blank =
          List.filled_by(33, plate => plate).first_where(it => drawn_color(tab, it) == "blank")
        press_plate(tab, blank else panic("few plates have been colored"))
      }
      :undo => {
        is_visit = tab.is_enabled("Undo")
        tab.press_in(css("#plate-0"), "ctrl+z")
      }
      :look => {
        is_visit = false
        for button in ["Hint", "Copy link", "Notes"] { tab.click(button) }
      }
    }

    if is_visit { visits.push(open[turn]) }
    expect tab.address() == "/?level={open[turn].level.name}&herd={open[turn].number}"
  }
}
