import test_tabs { BrowserTab, css, open_tab }
import ./fixtures { first_givens }
import ./page_helpers { drawn_color, entry, shows_plates }

with test_tabs

fn hold(tab: BrowserTab, key: Str, repeats: Int) {
  tab.key_down(key)
  for _ in 0..repeats { tab.key_repeat(key) }
  tab.key_up(key)
}

test "the arrows walk the herd, and stop at its edges" {
  tab = open_tab("/")
  tab.focus(css("#plate-0"))
  for (key, plate) in [("left", 0), ("up", 0), ("down", 7), ("down", 15), ("up", 8), ("right", 9)] {
    tab.press(key)
    expect tab.is_focused(css("#plate-{plate}"))
  }

  expect tab.count(css(".plate[tabindex='0']")) == 1
}

test "keys color the plate that has the focus" {
  tab = open_tab("/")
  tab.focus(css("#plate-2"))
  steps = [
    ("b", "blue"), ("r", "red"), ("space", "gold"), ("enter", "blue"), ("backspace", "blank"),
    ("g", "gold"),
  ]
  for (key, color) in steps {
    tab.press(key)
    expect drawn_color(tab, 2) == color
  }

  tab.focus("Hint")
  tab.press("r")
  expect drawn_color(tab, 2) == "gold"
}

test "a hint can be asked for, put away, followed and undone" {
  tab = open_tab("/")
  for key in ["h", "escape", "f"] { tab.press(key) }
  expect shows_plates(tab, first_givens)

  for key in ["h", "f"] { tab.press(key) }
  expect drawn_color(tab, 7) == "blue"
  tab.press("ctrl+z")
  expect drawn_color(tab, 7) == "blank"
  tab.press("ctrl+shift+z")
  expect drawn_color(tab, 7) == "blue"
}

test "choosing a run by keyboard leads to its tags, and then to where it was put" {
  tab = open_tab("/")
  tab.press_in(css(entry("blue-blue-blue")), "enter")
  expect tab.is_focused("Put blue-blue-blue at plates 1–3 of animal 1")
  tab.press("enter")
  expect drawn_color(tab, 2) == "blue" and tab.is_focused(css("#plate-1"))
}

test "a key that's held on a tag puts its run there, and doesn't go on to press the plate" {
  key = each("enter", "space")
  tab = open_tab("/")
  tab.click(css(entry("red-red-red")))
  tab.focus("Put red-red-red at plates 4–6 of animal 4")
  hold(tab, key, repeats: 1)
  expect shows_plates(tab, "BB...G. ...RR.R. ...B... ..BRRR.. .G..B..")
}

// This has each plate's color, the card and the checklist.
fn appearance(tab: BrowserTab) -> (List<Text>, Text) {
  (List.filled_by(tab.count(css(".plate")), plate => drawn_color(tab, plate)), tab.screen())
}

test "wherever the focus is, a held key does no more than a press, unless it walks or undoes" {
  set_time_limit(120s)
  commands = (plate_commands + page_commands).filter(it => it.id is not :walk(_, _) | :undo | :redo)
  keys = commands.map(command => Text(command.keys)) + ["enter"]
  key = keys[each(0..keys.size)]
  tab = open_tab("/")
  tab.click(css(entry("red-red-red")))
  tab.focus(css(each("#plate-2", "#tag-25", entry("gold-gold-gold"), ".toolbar .primary", ".copy")))

  tab.key_down(key)
  pressed = appearance(tab)
  tab.key_repeat(key)
  expect appearance(tab) == pressed
}

test "a held arrow goes on walking, and a held undo or redo goes on through the steps" {
  tab = open_tab("/")
  tab.focus(css("#plate-0"))
  hold(tab, "right", repeats: 1)
  expect tab.is_focused(css("#plate-2"))

  for key in ["r", "g", "b"] { tab.press(key) }
  tab.key_down("ctrl")
  hold(tab, "z", repeats: 1)
  expect drawn_color(tab, 2) == "red"
  tab.key_down("shift")
  hold(tab, "z", repeats: 1)
  expect drawn_color(tab, 2) == "blue"
}

test "a smaller herd still has a plate to tab to" {
  tab = open_tab("/")
  tab.focus(css("#plate-36"))
  tab.click("Hard")
  expect tab.count(css(".plate[tabindex='0']")) == 1
}
