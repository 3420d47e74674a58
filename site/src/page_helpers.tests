// Steps and readings for page tests. Plates go by their numbers through the whole herd, from 0.
import json
import test_tabs { BrowserTab, css, open_blank_tab }
import ./board { Board }
import ./fixtures { begun }
import ./helpers { read_plates, write_plates }
import ./puzzle_ids { PuzzleId }
import ./runs { Color, all_runs }
import ./saved_games { SavedGame }

// Paints each plate that has a letter, unless it has that color already.
pub fn paint(tab: BrowserTab, letters: Str) {
  for plate, color in read_plates(letters) {
    wanted = color else continue
    if drawn_color(tab, plate) == wanted.name { continue }
    tab.click("Paint {wanted.name}")
    press_plate(tab, plate)
  }
}

pub fn press_plate(tab: BrowserTab, plate: Int) { tab.click(css("#plate-{plate}")) }

pub fn drawn_color(tab: BrowserTab, plate: Int) -> Text {
  tab.attribute(css("#plate-{plate} .shape"), "data-color") else panic("it has no color")
}

// Notes has to be on.
pub fn cross_out(tab: BrowserTab, plate: Int, colors: [Color]) {
  for color in colors {
    tab.click("Paint {color.name}")
    press_plate(tab, plate)
  }
}

pub fn drawn_notes(tab: BrowserTab, plate: Int) -> List<Color> {
  Color.all.filter(color => tab.count(css("#plate-{plate} .note[data-color='{color.name}']")) > 0)
}

// Whether the things of this kind are just those that these selectors pick, one each.
pub fn draws_just(tab: BrowserTab, kind: Str, selectors: [Text]) -> Bool {
  tab.count(css(kind)) == selectors.size
    and (selectors.is_empty() or tab.count(css(selectors.join(", "))) == selectors.size)
}

pub fn shows_plates(tab: BrowserTab, letters: Str) -> Bool {
  colors = read_plates(letters).map(color => color.map(it => Text(it.name)) else "blank")
  tab.count(css(".plate .shape")) == colors.size
    and draws_just(
      tab,
      ".plate",
      List.filled_by(colors.size, at => "#plate-{at}:has(.shape[data-color='{colors[at]}'])"),
    )
}

// Whether the plates and their waking notes are the board's.
pub fn shows_board(tab: BrowserTab, shown: Board) -> Bool {
  notes = shown.notes.filter_map(note => match note {
    :color_plate(plate, color) if shown.plates[plate] is none =>
      some("#plate-{plate} .note[data-color='{color.name}']")
    else => none
  })

  shows_plates(tab, write_plates(shown.puzzle.herd, shown.plates))
    and draws_just(tab, ".note", notes)
}

// The homes at which something is drawn, each as many times as it's drawn there.
pub fn homes_with(tab: BrowserTab, selector: Str) -> List<Int> {
  total = tab.count(css(selector))
  var homes = List<Int>()
  for home in 0..37 {
    if homes.size == total { break }
    homes.grow_by(tab.count(css("{selector}[data-home='{home}']")), home)
  }

  expect homes.size == total
  homes
}

// The selector of a run's entry in the checklist.
pub fn entry(run: Str) -> Text { "[data-run='{run}']" }

pub fn count_of(tab: BrowserTab, run: Str) -> Text {
  tab.texts(css("{entry(run)} .count")).join("")
}

pub fn counts(tab: BrowserTab) -> List<Text> { tab.texts(css(".entry .count")) }

// Each is written as "red-gold-gold 2 to 1".
pub fn counts_that_changed(tab: BrowserTab, before: [Text]) -> List<Text> {
  var changes = List<Text>()
  for index, count in counts(tab) {
    if count != before[index] {
      changes.push("{all_runs[index].name()} {before[index]} to {count}")
    }
  }

  changes
}

pub fn guide(tab: BrowserTab) -> List<Text> { tab.texts(css(".guide h2, .guide p, .guide li")) }

pub fn begin_first_herd(tab: BrowserTab) {
  paint(tab, begun)
  tab.click("Notes")
  cross_out(tab, 6, [:red])
  tab.click("Notes")
}

pub fn shows_begun(tab: BrowserTab) -> Bool {
  shows_plates(tab, begun) and drawn_notes(tab, 6) == [:red]
}

// All that the page has saved, however it's laid out.
pub fn saved_texts(tab: BrowserTab) -> Map<Text, Text> {
  Map.of(tab.stored_keys(:local), key => (key, tab.stored(:local, key) else panic("it's listed")))
}

// Opens the page in a browser that has these texts saved, by their keys.
pub fn open_with_saved(
  texts: [(Text, Text)],
  address: Str = "/",
  browser: Str = "tab",
) -> BrowserTab {
  tab = open_blank_tab(browser: browser)
  for (key, text) in texts { tab.store(:local, key, text) }
  tab.visit(address)
  tab
}

// Opens the page as if the player had left it at this herd, with this board.
pub fn open_saved_game(id: PuzzleId, played: Board, browser: Str = "tab") -> BrowserTab {
  texts: List<(Text, Text)> = [
    ("game/{id.name()}", json.encode(SavedGame { plates: played.plates, notes: played.notes })),
    ("place/{id.level.name}", "{id.number}"),
    ("level", json.encode(id.level)),
  ]
  open_with_saved(texts, browser: browser)
}

pub fn open_older_save(text: Str) -> BrowserTab { open_with_saved([("progress", text)]) }
