import random
import test_tabs { BrowserTab, css, open_blank_tab, open_tab, wait }
import ./fixtures {
  begun, damage_warning, first_givens, first_herd, hard_herd, hard_link, hard_link_plates,
  link_with_a_red, older_save, with_a_red,
}
import ./helpers { spoil }
import ./page_helpers {
  begin_first_herd, drawn_color, entry, open_older_save, open_with_saved, paint, press_plate,
  saved_texts, shows_begun, shows_plates,
}

with test_tabs

const refusal = "Your changes couldn't be saved on this device."

// Players' browsers hold texts like these, so they're written out and not made by the page's code.
const todays_texts: List<(Text, Text)> = [
  (
    "game/easy-1",
    `{"plates":["blue","blue",null,"gold","gold","gold",null,null,null,null,"red","red",null,"red",`
      + `null,null,null,null,"blue",null,null,null,null,null,"blue",null,null,"red",null,null,null,`
      + `"gold",null,null,"blue",null,null],"notes":[{"color_plate":[6,"red"]},`
      + `{"place_run":[27,{"first":"red","second":"gold","third":"gold"}]}]}`,
  ),
  (
    "game/hard-6",
    `{"plates":[null,null,null,null,"gold",null,"gold",null,null,"red",null,null,"red","gold",null,`
      + `"blue",null,"gold",null,null,"red",null,null,"red",null,null,"blue","gold","gold","red",`
      + `null,"red",null],"notes":[]}`,
  ),
  ("level", `"easy"`),
  ("place/easy", "1"),
  ("place/hard", "6"),
  ("place/medium", "12"),
]

test "games and places are saved as just these texts, under just these keys" {
  tab = open_tab(hard_link)
  tab.visit("/?level=medium&herd=12")
  tab.visit(first_herd)
  begin_first_herd(tab)
  tab.click("Notes")
  tab.click(css(entry("red-gold-gold")))
  tab.click("Cross out red-gold-gold at plates 6–8 of animal 4")
  expect saved_texts(tab) == Map.of(todays_texts, it => it)
}

test "a browser that's given those texts opens those games and places" {
  tab = open_with_saved(todays_texts)
  expect tab.address() == first_herd and shows_begun(tab) and not tab.is_visible(damage_warning)
  expect tab.is_visible("Red-gold-gold could go in 1 place")
  tab.click("Medium")
  expect tab.address() == "/?level=medium&herd=12"
  tab.click("Hard")
  expect tab.address() == hard_herd and shows_plates(tab, hard_link_plates)
}

test "an older save opens with its colors, notes and places" {
  tab = open_older_save(older_save)
  expect tab.address() == first_herd and shows_begun(tab) and tab.count(css(".toast")) == 0
  tab.click("Hard")
  expect tab.address() == hard_herd and shows_plates(tab, hard_link_plates)
  expect tab.count(css(".toast")) == 0
}

test "starting over outlasts an older save, whose other herds stay as they were" {
  tab = open_older_save(older_save)
  tab.click("Start over")
  tab.reload()
  expect shows_plates(tab, first_givens) and tab.is_disabled("Start over")
  tab.click("Hard")
  expect shows_plates(tab, hard_link_plates)
}

test "what a tab of the older page saves reaches a herd that this one hasn't changed" {
  tab = open_tab("/")
  tab.store(:local, "progress", older_save)
  expect shows_begun(tab)
}

test "what can't be saved is kept in its tab, with a warning, and is saved once there's room" {
  tab = open_tab("/")
  tab.set_storage_full(true)
  begin_first_herd(tab)
  wait(1m)
  expect tab.is_visible(refusal)
  for button in ["Following herd", "Hard", "Easy", "Previous herd"] { tab.click(button) }
  expect shows_begun(tab)

  tab.set_storage_full(false)
  tab.click("Medium")
  wait(1s)
  expect not tab.is_visible(refusal) and shows_begun(open_tab(first_herd))
}

test "what can't be saved outlasts another tab's work on another herd, but not on the same one" {
  tab = open_tab("/")
  tab.set_storage_full(true)
  begin_first_herd(tab)
  tab.set_storage_full(false)
  paint(open_tab(hard_herd), "B")
  expect shows_begun(tab) and tab.is_enabled("Undo")

  paint(open_tab(first_herd), "..R")
  tab.click("Medium")
  tab.click("Easy")
  expect shows_plates(tab, with_a_red)
}

test "an unknown color in one herd's game costs only that herd, and the page says so until it's played" {
  tab = open_older_save(
    older_save.replace(`[null,null,null,null,"gold"`, `[null,null,null,null,"teal"`)
  )
  expect shows_begun(tab)
  tab.visit(hard_herd)
  expect tab.count(css(".plate .shape[data-color='blank']")) == 33 - 8
    and tab.is_visible(damage_warning)

  paint(tab, "B")
  wait(1s)
  expect not tab.is_visible(damage_warning)
  tab.reload()
  expect drawn_color(tab, 0) == "blue" and not tab.is_visible(damage_warning)
}

test "the page says that a save was cut short, and can be played" {
  tab = open_older_save(older_save[..older_save.size - 9])
  expect tab.is_visible(damage_warning)
  paint(tab, "..R")
  tab.reload()
  expect drawn_color(tab, 2) == "red" and not tab.is_visible(damage_warning)
}

test "wherever a save is damaged, no herd is lost without a word, and one slip costs only one" {
  set_time_limit(120s)
  (is_older, seed) = (each(true, false), each(0..16))
  var rng = random.new(seed)
  tab = open_blank_tab()
  if is_older {
    tab.store(:local, "progress", older_save)
  } else {
    tab.visit(hard_link)
    tab.visit(first_herd)
    begin_first_herd(tab)
  }

  // A longer text is likelier to be hit.
  saved = saved_texts(tab)
  spots = saved.keys().flat_map(key => List.filled_by(saved[key].size, at => (key, at)))
  (key, at) = rng.choice(spots) else panic("something is saved")
  tab.store(:local, key, spoil(saved[key], at, seed % 4), is_heard: false)

  var has_warned = false, lost = 0
  for address in [first_herd, hard_herd] {
    tab.visit(address)
    if tab.is_visible(damage_warning) { has_warned = true }
    if shows_plates(tab, hard_link_plates) or shows_begun(tab) { continue }
    lost += 1
    expect has_warned
    press_plate(tab, 2)
  }

  expect lost <= 1 or (is_older and seed % 4 == 3)

  // Once the player has played on, it's not said again.
  press_plate(tab, 2)
  for address in [first_herd, hard_herd] {
    tab.visit(address)
    expect not tab.is_visible(damage_warning)
  }
}

test "a game that can be read, but couldn't have been played on its herd, counts as damage" {
  tab = open_tab("/")
  begin_first_herd(tab)
  saved = tab.stored(:local, "game/easy-1") else panic("it's saved")
  (from, to, left) = each((`["blue"`, `["red"`, first_givens), ("[6,", "[0,", begun))
  tab.store(:local, "game/easy-1", saved.replace(from, to))
  expect shows_plates(tab, left) and tab.count(css(".note")) == 0 and tab.is_visible(damage_warning)
}

test "the warning comes back until it's dismissed or the player plays on, and again for new damage" {
  key = each("game/easy-1", "progress")
  tab = open_blank_tab()
  tab.store(:local, key, "nonsense")
  for _ in 0..2 {
    tab.visit(first_herd)
    wait(1m)
    expect tab.is_visible(damage_warning)
  }

  if each(true, false) { tab.click("OK") } else { play_elsewhere(tab) }
  tab.visit(first_herd)
  expect not tab.is_visible(damage_warning)

  paint(tab, "..R")
  tab.store(:local, "game/easy-1", "nonsense")
  expect tab.is_visible(damage_warning)
}

fn play_elsewhere(tab: BrowserTab) {
  tab.click("Following herd")
  press_plate(tab, 0)
}

test "a damaged place costs no game and no other place, and the page says so" {
  (key, opened) = each(("level", "/?level=easy&herd=2"), ("place/hard", "/?level=hard&herd=1"))
  tab = open_tab("/?level=easy&herd=2")
  tab.visit(hard_link)
  tab.store(:local, key, "nonsense")
  tab.visit("/")
  expect tab.address() == opened and tab.is_visible(damage_warning)
  tab.visit(hard_herd)
  expect shows_plates(tab, hard_link_plates)
}

test "a link that fills a damaged herd doesn't hide the warning" {
  tab = open_with_saved([("game/hard-6", "nonsense")], hard_link)
  wait(1s)
  expect shows_plates(tab, hard_link_plates) and tab.is_visible(damage_warning)
}

test "the warning doesn't cover a link's question" {
  (width, height) = each((1366, 768), (360, 640))
  tab = open_older_save(older_save + "}")
  tab.resize(width, height)
  tab.visit(link_with_a_red)
  wait(1s)
  expect not tab.bounding_box(css(".toast")).overlaps(tab.bounding_box(css(".question")))
}

test "a dismissed warning leaves the damage where it is, and is saved as its checksum" {
  tab = open_with_saved([("game/easy-1", "nonsense")])
  expect tab.is_visible(damage_warning)
  tab.click("OK")
  expect tab.stored(:local, "game/easy-1") == "nonsense"
  expect tab.stored(:local, "warned/game/easy-1") == "3134660802"
}

test "a browser that's given that checksum warns only of other damage" {
  (text, is_new) = each(("nonsense", false), ("rubbish", true))
  tab = open_with_saved([("game/easy-1", text), ("warned/game/easy-1", "3134660802")])
  expect shows_plates(tab, first_givens) and tab.is_visible(damage_warning) == is_new
}
