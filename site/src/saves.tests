import test_tabs { css, open_tab }
import ./fixtures {
  damage_warning, first_herd, hard_herd, hard_link, hard_link_plates, with_red_and_gold,
}
import ./page_helpers {
  begin_first_herd, entry, open_with_saved, paint, saved_texts, shows_begun, shows_plates,
}

with test_tabs

// Players' browsers hold texts like these, so they're written out and not made by the page's code.
const todays_texts: List<(Text, Text)> = [
  (
    "game/easy-1",
    `{"plates":["blue","blue",null,"gold","gold","gold",null,null,null,null,"red","red",null,"red",`
      + `null,null,null,null,"blue",null,null,null,null,null,"blue",null,null,"red",null,null,null,`
      + `"gold",null,null,"blue",null,null],"notes":[{"color_plate":[6,"red"]},`
      + `{"place_run":[27,{"first":"red","second":"gold","third":"gold"}]}]}`,
  ),
  (
    "game/hard-6",
    `{"plates":[null,null,null,null,"gold",null,"gold",null,null,"red",null,null,"red","gold",null,`
      + `"blue",null,"gold",null,null,"red",null,null,"red",null,null,"blue","gold","gold","red",`
      + `null,"red",null],"notes":[]}`,
  ),
  ("level", `"easy"`),
  ("place/easy", "1"),
  ("place/hard", "6"),
  ("place/medium", "12"),
]

test "games and places are saved as just these texts, under just these keys" {
  tab = open_tab(hard_link)
  tab.visit("/?level=medium&herd=12")
  tab.visit(first_herd)
  begin_first_herd(tab)
  tab.click("Notes")
  tab.click(css(entry("red-gold-gold")))
  tab.click("Cross out red-gold-gold at plates 6–8 of animal 4")
  expect saved_texts(tab) == Map.of(todays_texts, it => it)
}

test "a browser that's given those texts opens those games and places" {
  tab = open_with_saved(todays_texts)
  expect tab.address() == first_herd and shows_begun(tab) and not tab.is_visible(damage_warning)
  expect tab.is_visible("Red-gold-gold could go in 1 place")
  tab.click("Medium")
  expect tab.address() == "/?level=medium&herd=12"
  tab.click("Hard")
  expect tab.address() == hard_herd and shows_plates(tab, hard_link_plates)
}

test "a later visit picks up where the last left off" {
  tab = open_tab("/?level=hard&herd=4")
  paint(tab, "B")
  tab.close()
  expect shows_plates(open_tab("/"), "B.G........ ........R.. ....GBBR...")
}

test "two tabs share a puzzle's colors, and keep to their own puzzles" {
  (first, second, third) = (open_tab("/"), open_tab("/"), open_tab("/?level=hard&herd=4"))
  second.click("Hint")
  paint(first, "..R")
  expect not second.is_visible("Color it in")
  paint(third, "B")
  paint(second, "...G")
  expect shows_plates(first, with_red_and_gold)
  third.reload()
  expect shows_plates(third, "B.G........ ........R.. ....GBBR...")
}
