import test_tabs { css, open_blank_tab, open_tab, wait }
import ./fixtures { first_givens, first_herd, hard_link }
import ./helpers { careless_play, id_of }
import ./links { write_colors }
import ./page_helpers { begin_first_herd, open_saved_game, saved_texts, shows_begun, shows_plates }

with test_tabs

test "a tab saves nothing until it's seen, and then does what it would if it were opened just then" {
  set_time_limit(120s)
  number = each(1..=3)
  states = careless_play(u16(number), number)
  (id, played) = (id_of(number), states[5])
  plain = "/?level={id.level.name}&herd={number}"
  address = each(
    "/",
    plain,
    "/?level=hard&herd=9",
    hard_link,
    "{plain}&colors={write_colors(played.puzzle.herd, played.plates)}",
    "{plain}&colors={write_colors(played.puzzle.herd, states[15].plates)}",
  )

  // The same happens in two browsers, except that one loads the address ahead of time.
  (first, twin) = (open_saved_game(id, played), open_saved_game(id, played, browser: "twin"))
  before = saved_texts(first)
  ahead = open_blank_tab()
  ahead.hide()
  ahead.visit(address)
  wait(1m)
  expect saved_texts(first) == before

  for tab in [first, twin] {
    tab.press_in(css("#plate-{played.plates.find(none) else panic("a plate is blank")}"), "g")
    tab.click("Following herd")
  }

  ahead.show()
  expect ahead.screen() == open_tab(address, browser: "twin").screen()
  expect saved_texts(first) == saved_texts(twin)
}

test "a tab that's out of sight is already drawn with its saved game" {
  begin_first_herd(open_tab("/"))
  ahead = open_blank_tab()
  ahead.hide()
  ahead.visit(each("/", first_herd))
  expect shows_begun(ahead)
}

test "a link that makes no sense opens the first puzzle" {
  tab = open_tab(
    each("/?level=hard&herd=0", "/?level=epic&herd=2", "/?herd=x", "/?level=hard&herd=10000")
  )
  expect shows_plates(tab, first_givens) and tab.is_disabled("Previous herd")
}
