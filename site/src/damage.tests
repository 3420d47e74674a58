import random
import test_tabs { BrowserTab, css, open_blank_tab, open_tab, wait }
import ./fixtures {
  begun, damage_warning, first_givens, first_herd, hard_herd, hard_link, hard_link_plates,
  link_with_a_red, older_save,
}
import ./helpers { spoil }
import ./page_helpers {
  begin_first_herd, drawn_color, open_older_save, open_with_saved, paint, press_plate, saved_texts,
  shows_begun, shows_plates,
}

with test_tabs

test "an unknown color in one herd's game costs only that herd, and the page says so until it's played" {
  tab = open_older_save(
    older_save.replace(`[null,null,null,null,"gold"`, `[null,null,null,null,"teal"`)
  )
  expect shows_begun(tab)
  tab.visit(hard_herd)
  expect tab.count(css(".plate .shape[data-color='blank']")) == 33 - 8
    and tab.is_visible(damage_warning)

  paint(tab, "B")
  wait(1s)
  expect not tab.is_visible(damage_warning)
  tab.reload()
  expect drawn_color(tab, 0) == "blue" and not tab.is_visible(damage_warning)
}

test "the page says that a save was cut short, and can be played" {
  tab = open_older_save(older_save[..older_save.size - 9])
  expect tab.is_visible(damage_warning)
  paint(tab, "..R")
  tab.reload()
  expect drawn_color(tab, 2) == "red" and not tab.is_visible(damage_warning)
}

test "a saved game that doesn't fit its puzzle is ignored" {
  all_red = List.filled(37, `"red"`).join(",")
  tab = open_older_save(
    each("nonsense", `{"plates":{"easy-1":["red"]}}`, `{"plates":{"easy-1":[` + all_red + `]}}`)
  )
  expect shows_plates(tab, first_givens) and tab.is_visible(damage_warning)
}

test "wherever a save is damaged, no herd is lost without a word, and one slip costs only one" {
  set_time_limit(120s)
  (is_older, seed) = (each(true, false), each(0..16))
  var rng = random.new(seed)
  tab = open_blank_tab()
  if is_older {
    tab.store(:local, "progress", older_save)
  } else {
    tab.visit(hard_link)
    tab.visit(first_herd)
    begin_first_herd(tab)
  }

  // A longer text is likelier to be hit.
  saved = saved_texts(tab)
  spots = saved.keys().flat_map(key => List.filled_by(saved[key].size, at => (key, at)))
  (key, at) = rng.choice(spots) else panic("something is saved")
  tab.store(:local, key, spoil(saved[key], at, seed % 4), is_heard: false)

  var has_warned = false, lost = 0
  for address in [first_herd, hard_herd] {
    tab.visit(address)
    if tab.is_visible(damage_warning) { has_warned = true }
    if shows_plates(tab, hard_link_plates) or shows_begun(tab) { continue }
    lost += 1
    expect has_warned
    press_plate(tab, 2)
  }

  expect lost <= 1 or (is_older and seed % 4 == 3)

  // Once the player has played on, it's not said again.
  press_plate(tab, 2)
  for address in [first_herd, hard_herd] {
    tab.visit(address)
    expect not tab.is_visible(damage_warning)
  }
}

test "a game that can be read, but couldn't have been played on its herd, counts as damage" {
  tab = open_tab("/")
  begin_first_herd(tab)
  saved = tab.stored(:local, "game/easy-1") else panic("it's saved")
  (from, to, left) = each((`["blue"`, `["red"`, first_givens), ("[6,", "[0,", begun))
  tab.store(:local, "game/easy-1", saved.replace(from, to))
  expect shows_plates(tab, left) and tab.count(css(".note")) == 0 and tab.is_visible(damage_warning)
}

test "the warning comes back until it's dismissed or the player plays on, and again for new damage" {
  key = each("game/easy-1", "progress")
  tab = open_blank_tab()
  tab.store(:local, key, "nonsense")
  for _ in 0..2 {
    tab.visit(first_herd)
    wait(1m)
    expect tab.is_visible(damage_warning)
  }

  if each(true, false) { tab.click("OK") } else { play_elsewhere(tab) }
  tab.visit(first_herd)
  expect not tab.is_visible(damage_warning)

  paint(tab, "..R")
  tab.store(:local, "game/easy-1", "nonsense")
  expect tab.is_visible(damage_warning)
}

fn play_elsewhere(tab: BrowserTab) {
  tab.click("Following herd")
  press_plate(tab, 0)
}

test "a dismissed warning leaves the damage where it is, and is saved as its checksum" {
  tab = open_with_saved([("game/easy-1", "nonsense")])
  expect tab.is_visible(damage_warning)
  tab.click("OK")
  expect tab.stored(:local, "game/easy-1") == "nonsense"
  expect tab.stored(:local, "warned/game/easy-1") == "3134660802"
}

test "a browser that's given that checksum warns only of other damage" {
  (text, is_new) = each(("nonsense", false), ("rubbish", true))
  tab = open_with_saved([("game/easy-1", text), ("warned/game/easy-1", "3134660802")])
  expect shows_plates(tab, first_givens) and tab.is_visible(damage_warning) == is_new
}

test "a damaged place costs no game and no other place, and the page says so" {
  (key, opened) = each(("level", "/?level=easy&herd=2"), ("place/hard", "/?level=hard&herd=1"))
  tab = open_tab("/?level=easy&herd=2")
  tab.visit(hard_link)
  tab.store(:local, key, "nonsense")
  tab.visit("/")
  expect tab.address() == opened and tab.is_visible(damage_warning)
  tab.visit(hard_herd)
  expect shows_plates(tab, hard_link_plates)
}

test "a link that fills a damaged herd doesn't hide the warning" {
  tab = open_with_saved([("game/hard-6", "nonsense")], hard_link)
  wait(1s)
  expect shows_plates(tab, hard_link_plates) and tab.is_visible(damage_warning)
}

test "the warning doesn't cover a link's question" {
  (width, height) = each((1366, 768), (360, 640))
  tab = open_older_save(older_save + "}")
  tab.resize(width, height)
  tab.visit(link_with_a_red)
  wait(1s)
  expect not tab.bounding_box(css(".toast")).overlaps(tab.bounding_box(css(".question")))
}
