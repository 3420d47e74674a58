// These measure the drawing in a real browser, since a mark in the wrong place would be a wrong
// clue.
import test_tabs { BrowserTab, css, open_tab }
import ./geometry { Point }
import ./page_helpers { paint }

with test_tabs

fn middle_of(tab: BrowserTab, selector: Str) -> Point {
  box = tab.bounding_box(css(selector))
  Point { x: box.x + box.width / 2.0, y: box.y + box.height / 2.0 }
}

fn plate_at(tab: BrowserTab, plate: Int) -> Point { middle_of(tab, "#plate-{plate} .face") }

// Plates lean a little, but neighbors are some forty pixels apart.
fn are_in_line(a: Point, b: Point) -> Bool { (a.x - b.x).abs() < 8.0 }

test "a mark hangs between its two plates, even where the animals are staggered" {
  tab = open_tab("/")
  for (upper, lower) in [(0, 7), (8, 15), (14, 21), (20, 28)] {
    mark = middle_of(tab, ".mark[data-plates='{upper} {lower}'] .line")
    (above, below) = (plate_at(tab, upper), plate_at(tab, lower))
    expect are_in_line(mark, above) and are_in_line(mark, below)
    expect (mark.y - (above.y + below.y) / 2.0).abs() < 8.0
  }
}

test "a repeat's glow is centered on its three plates" {
  tab = open_tab("/")
  paint(tab, "..R.... ........ ....... ...BR...")
  glow = middle_of(tab, ".repeat[data-home='24']")
  expect are_in_line(glow, plate_at(tab, 25)) and (glow.y - plate_at(tab, 25).y).abs() < 8.0
}

test "a tag hangs under the middle plate of its home" {
  tab = open_tab("/")
  tab.click(css("[data-run='blue-blue-blue']"))
  tag = middle_of(tab, ".offer[data-home='18'] .tag")
  expect are_in_line(tag, plate_at(tab, 19)) and plate_at(tab, 19).y < tag.y < plate_at(tab, 27).y
}

test "two numbers that point to the same run are both by it, and neither hides the other" {
  tab = open_tab("/?level=medium&herd=12")
  paint(tab, "...G..... .BB..B.. G.BB..B.. ....R.GBB")
  tab.click("Hint")
  expect tab.texts(css(".pin")) == ["1", "2"]
  (one, two) = (tab.bounding_box(css(".pin", text: "1")), tab.bounding_box(css(".pin", text: "2")))
  expect plate_at(tab, 32).x < one.x and one.x + one.width <= two.x
  expect two.x + two.width < plate_at(tab, 34).x
  expect [one, two].all(pin => 0.0 < pin.y - plate_at(tab, 33).y < 2.0 * pin.height)
}

test "the checklist draws a run from head to tail, and its map has a row for each animal" {
  tab = open_tab("/")
  [red, gold, blue] = ["red", "gold", "blue"].map(
    color => middle_of(tab, "[data-run='red-gold-blue'] [data-color='{color}']").x
  ) else panic("there are three")
  expect red < gold < blue

  // Home 18 starts in the fifth column, on the third animal.
  expect tab.attribute(css("[data-run='blue-blue-blue'] [data-home='18']"), "d") == "M 40 20 h 0"
}
