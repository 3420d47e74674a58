// These measure the drawing in a real browser, since a mark in the wrong place would be a wrong
// clue.
import test_tabs { BrowserTab, css, open_tab }
import ./fixtures { hard_link_plates }
import ./geometry { Point }
import ./page_helpers { entry, paint }

with test_tabs

fn middle_of(tab: BrowserTab, selector: Str) -> Point {
  box = tab.bounding_box(css(selector))
  Point { x: box.x + box.width / 2.0, y: box.y + box.height / 2.0 }
}

fn plate_at(tab: BrowserTab, plate: Int) -> Point { middle_of(tab, "#plate-{plate} .face") }

// Plates lean a little, but neighbors are some forty pixels apart.
fn are_in_line(a: Point, b: Point) -> Bool { (a.x - b.x).abs() < 8.0 }

test "a mark hangs between its two plates, even where the animals are staggered" {
  tab = open_tab("/")
  for (upper, lower) in [(0, 7), (8, 15), (14, 21), (20, 28)] {
    mark = middle_of(tab, ".mark[data-plates='{upper} {lower}'] .line")
    (above, below) = (plate_at(tab, upper), plate_at(tab, lower))
    expect are_in_line(mark, above) and are_in_line(mark, below)
    expect (mark.y - (above.y + below.y) / 2.0).abs() < 8.0
  }
}

test "a repeat's glow is centered on its three plates" {
  tab = open_tab("/")
  paint(tab, "..R.... ........ ....... ...BR...")
  glow = middle_of(tab, ".repeat[data-home='24']")
  expect are_in_line(glow, plate_at(tab, 25)) and (glow.y - plate_at(tab, 25).y).abs() < 8.0
}

test "a tag hangs under the middle plate of its home" {
  tab = open_tab("/")
  tab.click(css(entry("blue-blue-blue")))
  tag = middle_of(tab, ".tag[data-home='18'] .tag-face")
  expect are_in_line(tag, plate_at(tab, 19)) and plate_at(tab, 19).y < tag.y < plate_at(tab, 27).y
}

test "two numbers that point to the same run are both by it, and neither hides the other" {
  tab = open_tab("/?level=medium&herd=12")
  paint(tab, "...G..... .BB..B.. G.BB..B.. ....R.GBB")
  tab.click("Hint")
  expect tab.texts(css(".pin")) == ["1", "2"]
  (one, two) = (tab.bounding_box(css(".pin", text: "1")), tab.bounding_box(css(".pin", text: "2")))
  expect plate_at(tab, 32).x < one.x and one.x + one.width <= two.x
  expect two.x + two.width < plate_at(tab, 34).x
  expect [one, two].all(pin => 0.0 < pin.y - plate_at(tab, 33).y < 2.0 * pin.height)
}

fn expect_marks_clear(tab: BrowserTab) {
  signs = tab.bounding_boxes(css(".mark circle, .no-mark circle"))
  covers = tab.bounding_boxes(css(".pin circle, .tag-face"))
  expect not signs.is_empty() and not covers.is_empty()
  expect not covers.any(cover => signs.any(sign => cover.overlaps(sign)))
}

// No Hard herd's hints from the start have a longer one than Hard 9655's.
test "at 1366 by 768, a long hint and the whole checklist are in view, and no mark is covered" {
  (number, letters, sentences) =
    each((6, hard_link_plates, 5), (9655, "..RBGR..G.. GBBBRBBGG.. ....R.RG...", 7))
  tab = open_tab("/?level=hard&herd={number}")
  tab.resize(1366, 768)
  paint(tab, letters)
  tab.click("Hint")
  expect number != 6 or tab.is_visible("Gold-gold-gold has only one home")

  boxes = tab.bounding_boxes(css("h1, .guide li, .guide button, .entry, .panel"))
  expect boxes.size == 1 + sentences + 1 + 27 + 2
  expect boxes.all(box => 0.0 <= box.y and box.y + box.height <= 768.0)
  expect_marks_clear(tab)
}

test "no tag or number covers a mark where the animals are staggered" {
  set_time_limit(120s)
  tab = open_tab(each("/", "/?level=medium&herd=3"))
  for run in ["blue-blue-blue", "gold-blue-gold", "red-gold-red"] {
    tab.click(css(entry(run)))
    expect_marks_clear(tab)
  }

  for _ in 0..8 {
    tab.click("Hint")
    expect_marks_clear(tab)
    tab.click("Color it in")
  }
}

test "a hint's suggested color doesn't hide the notes on its plate" {
  tab = open_tab("/")
  tab.focus(css("#plate-7"))
  for key in ["n", "r", "g", "h"] { tab.press(key) }
  ghost = tab.bounding_box(css(".ghost .face"))
  [red, gold] = tab.bounding_boxes(css(".note .crossed")) else panic("there are two notes")
  expect red.x < ghost.x and ghost.x + ghost.width < gold.x + gold.width
  expect [red, gold].all(note => note.y < ghost.y)
}

test "the checklist draws a run from head to tail, and its map has a row for each animal" {
  tab = open_tab("/")
  [red, gold, blue] = ["red", "gold", "blue"].map(
    color => middle_of(tab, "{entry("red-gold-blue")} [data-color='{color}']").x
  ) else panic("there are three")
  expect red < gold < blue

  // Home 18 starts in the fifth column, on the third animal.
  expect tab.attribute(css("{entry("blue-blue-blue")} [data-home='18']"), "d") == "M 40 20 h 0"
}

test "on a phone, a map's dots are at least seven pixels apart" {
  (level, columns, rows) = each(("easy", 6.0, 5.0), ("medium", 7.0, 4.0), ("hard", 9.0, 3.0))
  tab = open_tab("/?level={level}&herd=1")
  tab.resize(390, 800)
  maps = tab.bounding_boxes(css(".map"))
  expect maps.size == 27
    and maps.all(map => map.width >= 7.0 * columns and map.height >= 7.0 * rows)
  expect not tab.overflows_horizontally(css("html"))
}

test "beside the herd, the maps keep their full size while the card is short" {
  tab = open_tab("/")
  tab.resize(1366, 768)
  expect tab.bounding_box(css("{entry("red-red-red")} .map")).height == 36.0
}
