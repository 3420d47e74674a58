import test_tabs { BrowserTab, css, open_tab }
import ./board { Board }
import ./fixtures { first_answer, first_givens }
import ./generator { generate }
import ./page_helpers {
  count_of, counts, counts_that_changed, cross_out, drawn_notes, entry, guide, homes_with,
  open_saved_game, paint, shows_plates,
}
import ./puzzle_ids { PuzzleId }
import ./runs { Color, all_runs }

with test_tabs

test "a hint explains a plate, and only colors it when asked" {
  tab = open_tab("/")
  tab.click("Hint")
  tab.click("Hint")
  expect guide(tab) == ["This plate can only be blue", "A mark joins it to the blue plate above."]
  expect tab.attribute(css(".ring"), "data-plate") == "7"
  expect tab.attribute(css(".ghost .shape"), "data-color") == "blue"
  expect tab.attribute(css(".cited"), "data-plates") == "0 7"
  expect shows_plates(tab, first_givens)

  tab.click("Color it in")
  expect shows_plates(tab, "BB...G. B..RR.R. ...B... ..B..R.. .G..B..")
  expect tab.count(css(".hint")) == 0
}

test "each reason has its number on the herd, and a repeat shows the run that's in the way" {
  tab = open_tab("/")
  paint(tab, "....... B....G.. .B..B.. ........ ..B....")
  tab.click("Hint")
  expect guide(tab) == [
    "This plate can only be gold",
    "It isn't red, since no mark joins it to the red plate above.",
    "It isn't blue, since blue-blue-blue would appear twice.",
  ]
  expect tab.texts(css(".pin text")) == ["1", "2"]
  expect tab.attribute(css(".cited.no-mark"), "data-plates") == "10 17"
  expect homes_with(tab, ".found") == [17]
}

test "two colors that would repeat the same run take a sentence each" {
  (address, letters, plate, twin) = each(
    ("/?level=medium&herd=12", "...G..... .BB..B.. G.BB..B.. ....R.GBB", "18", 32),
    ("/?level=easy&herd=16", ".G.B... ....B..R ...BGBB .G.BBG.G ...B...", "24", 19),
  )
  tab = open_tab(address)
  paint(tab, letters)
  tab.click("Hint")
  expect guide(tab) == [
    "This plate can only be red",
    "It isn't gold, since gold-blue-blue would appear twice.",
    "It isn't blue, since gold-blue-blue would appear twice.",
  ]
  expect tab.attribute(css(".ring"), "data-plate") == plate
  expect tab.texts(css(".pin text")) == ["1", "2"]
  expect homes_with(tab, ".found") == [twin] and tab.count(css(".found")) == 1
}

test "a plate that takes two sentences gives way to a later one that takes one" {
  tab = open_tab("/?level=medium&herd=20")
  paint(tab, ".R.R..BG. RBB..BR. GRBR.BB.. .........")
  tab.click("Hint")
  expect guide(tab) == ["This plate can only be red", "A mark joins it to the red plate above."]
  expect tab.attribute(css(".ring"), "data-plate") == "24"
}

test "a pair's line goes behind the number of an earlier reason" {
  // Number 1 hangs under the ringed plate, just where the line of reason 2 starts.
  tab = open_tab("/?level=easy&herd=21")
  paint(tab, "....B.. ..G.BR.R GG.G.G. ...B..G. ....BR.")
  tab.click("Hint")
  expect tab.attribute(css(".cited"), "data-plates") == "17 25"
  expect tab.texts(css(".cited ~ .pin")) == ["1", "2"]
}

test "a run is hinted when that takes less explaining" {
  tab = open_tab("/")
  paint(tab, "BBRGGGB BGGRRGRG GBGBBBG GRBRRRBB RGBRB..")
  tab.click("Hint")
  expect guide(tab)
    == ["Red-blue-gold has only one home", "Every other home has a plate of the wrong color."]
  expect homes_with(tab, ".only-home") == [33]

  tab.click("Color it in")
  expect shows_plates(tab, "BBRGGGB BGGRRGRG GBGBBBG GRBRRRBB RGBRBG.")
}

// Each home that a run's hint rules out, with the number that it carries.
fn rejected_homes(tab: BrowserTab) -> List<(Int, Text)> {
  homes_with(tab, ".rejected")
    .map(home => (home, tab.texts(css(".rejected[data-home='{home}'] .pin text")).join(" ")))
}

test "a run's other homes are crossed out on the herd, each with the number of its reason" {
  tab = open_tab("/?level=hard&herd=4")
  paint(tab, "..G..B.RR.. ..G..B.RR.. ..G.GBBR...")
  tab.click("Hint")
  expect guide(tab) == [
    "Blue-blue-blue has only one home",
    "Here it would make gold-blue-blue appear twice.",
    "Here it would make blue-blue-red appear twice.",
    "Every other home has a plate of the wrong color.",
  ]
  expect homes_with(tab, ".only-home") == [30]
  expect rejected_homes(tab) == [(3, "1"), (4, "2"), (14, "1"), (15, "2")]
}

test "one sentence serves for all the homes that it's true of" {
  tab = open_tab("/?level=hard&herd=9")
  paint(tab, "R...R..GBR. R...RG.G.R. R.RBBGBBBR.")
  tab.click("Hint")
  expect guide(tab) == [
    "Gold-gold-blue has only one home",
    "Here it would make gold-blue-red appear twice.",
    "Every other home has a plate of the wrong color.",
  ]
  expect homes_with(tab, ".only-home") == [6]
  expect rejected_homes(tab) == [(1, "1"), (12, "1"), (17, "1")]
}

test "a repeated run is named once, wherever its two copies would be" {
  tab = open_tab("/?level=hard&herd=5")
  paint(tab, ".BGRGGBR..B RGRRRGBBBRB R....GGRBR.")
  tab.click("Hint")
  expect guide(tab) == [
    "Gold-gold-gold has only one home",
    "Here it would match the gold plate above, with no mark.",
    "Here it would make gold-gold-gold appear twice.",
    "Every other home has a plate of the wrong color.",
  ]
  expect homes_with(tab, ".only-home") == [26]
  expect rejected_homes(tab) == [(23, "1"), (24, "2"), (25, "2")]
}

test "two pairs take a sentence each, even in the same words" {
  tab = open_tab("/?level=medium&herd=2904")
  paint(tab, ".RRRGBGB. R..BRGG. .G..RRBR. .B....G..")
  tab.click("Hint")
  expect guide(tab) == [
    "Gold-red-blue has only one home",
    "Here it would make red-blue-red appear twice.",
    "Here it would match the red plate above, with no mark.",
    "Here it would match the red plate above, with no mark.",
    "Every other home has a plate of the wrong color.",
  ]
  expect homes_with(tab, ".only-home") == [28]
  expect rejected_homes(tab) == [(10, "1"), (18, "1"), (29, "2"), (32, "3")]
}

test "a hint's numbers are drawn on top of all else in it" {
  set_time_limit(120s)
  tab = open_tab("/?level={each("easy", "medium", "hard")}&herd={each(5, 21)}")
  while not tab.is_disabled("Hint") {
    tab.click("Hint")
    expect tab.count(css(".pin ~ :not(.pin), .rejected ~ :not(.rejected)")) == 0
    tab.click("Color it in")
  }
}

test "wrong plates are pointed out first, even if nothing clashes yet" {
  tab = open_tab("/")
  paint(tab, "..R...G B....... ....... ........ B")
  expect guide(tab)[0] != "Something clashes"
  tab.click("Hint")
  expect guide(tab)[0] == "2 plates are wrong"
  expect tab.count(css(".ring")) == 2
  expect tab.count(css(".ring[data-plate='6'], .ring[data-plate='30']")) == 2

  tab.click("Clear them")
  expect shows_plates(tab, "BBR..G. B..RR.R. ...B... ..B..R.. .G..B..")
}

const first_step: List<Text> = [
  "This plate can only be blue",
  "A mark joins it to the blue plate above.",
]

test "right notes change no hint, a new note puts it away, and it's colored in with Notes on" {
  tab = open_tab("/")
  tab.click("Notes")
  cross_out(tab, 2, [:blue])
  tab.click("Hint")
  expect guide(tab) == first_step and tab.attribute(css(".ring"), "data-plate") == "7"

  // They leave plate 2 just one color, and it comes before plate 7.
  cross_out(tab, 2, [:gold])
  expect tab.count(css(".hint")) == 0
  tab.click("Hint")
  expect guide(tab) == first_step
  tab.click("Color it in")
  expect shows_plates(tab, "BB...G. B..RR.R. ...B... ..B..R.. .G..B..")
}

test "a wrong note is pointed out, and removed without the right one beside it" {
  tab = open_tab("/")
  before = counts(tab)
  tab.click("Notes")
  cross_out(tab, 2, [:red, :blue])
  expect counts_that_changed(tab, before).has("blue-blue-red 5 to 4")
  expect counts_that_changed(tab, before).has("red-gold-gold 2 to 1")
  tab.click("Hint")
  expect guide(tab) == [
    "One note is wrong",
    "The solution needs what's ringed.",
    "That's red on plate 3 of animal 1.",
  ]
  expect tab.count(css(".ring")) == 1
  expect tab.count(css(".ring[data-plate='2'][data-color='red']")) == 1

  tab.click("Remove it")
  expect drawn_notes(tab, 2) == [:blue] and shows_plates(tab, first_givens)
  expect counts_that_changed(tab, before) == [
    "blue-gold-gold 9 to 8",
    "blue-gold-blue 10 to 9",
    "blue-blue-gold 11 to 10",
    "blue-blue-blue 9 to 8",
  ]
}

test "a wrong note isn't held against the player while it sleeps" {
  tab = open_tab("/")
  tab.click("Notes")
  cross_out(tab, 2, [:red])
  tab.click("Notes")
  paint(tab, "..R")
  tab.click("Hint")
  expect tab.count(css(".note")) == 0 and guide(tab) == first_step

  paint(tab, "..B")
  tab.click("Hint")
  expect guide(tab) == ["One plate is wrong", "The herd can't be finished with what's ringed."]
  tab.click("Clear it")
  tab.click("Hint")
  expect drawn_notes(tab, 2) == [:red] and guide(tab)[0] == "One note is wrong"
  tab.right_click(css("#plate-2"))
  expect tab.count(css(".note")) == 0
}

test "of a run's two crossed-out homes, just the true one is pointed out" {
  tab = open_tab("/")
  tab.click("Notes")
  tab.click(css(entry("red-gold-gold")))
  for home in [27, 2] { tab.click(css("#tag-{home}")) }
  tab.click("Hint")
  expect guide(tab)[2] == "That's red-gold-gold at plates 3–5 of animal 1."
  expect tab.count(css(".ring")) == 1 and homes_with(tab, ".ring") == [2]

  tab.press("escape")
  tab.click("Notes")
  tab.click(css(entry("red-gold-gold")))
  tab.click(css("#tag-2"))
  expect count_of(tab, "red-gold-gold") == "1" and shows_plates(tab, first_givens)
}

test "wrong notes wait for wrong plates, and are then all removed in one step" {
  tab = open_tab("/")
  paint(tab, "....... ........ ....... ........ B")
  tab.click("Notes")
  tab.click(css(entry("red-gold-gold")))
  tab.click(css("#tag-2"))
  cross_out(tab, 2, [:red])
  cross_out(tab, 7, [:gold, :blue])
  tab.click("Hint")
  expect guide(tab)[0] == "One plate is wrong" and tab.count(css(".ring")) == 1

  for key in ["f", "h"] { tab.press(key) }
  expect guide(tab)[0] == "3 notes are wrong" and tab.count(css(".ring")) == 3
  tab.click("Remove them")
  expect tab.count(css(".note")) == 1 and count_of(tab, "red-gold-gold") == "2"
  tab.click("Undo")
  expect tab.count(css(".note")) == 3
}

test "three wrong notes are listed on the card, and four only for a screen reader" {
  three = "That's red on plate 3 of animal 1, and gold on plate 4 of animal 1, "
    + "and gold on plate 5 of animal 1"
  tab = open_tab("/")
  tab.click("Notes")
  cross_out(tab, 2, [:red])
  for plate in [3, 4] { cross_out(tab, plate, [:gold]) }
  tab.click("Hint")
  expect guide(tab) == ["3 notes are wrong", "The solution needs what's ringed.", "{three}."]
  expect tab.count(css(".guide .sr-only")) == 0

  cross_out(tab, 6, [:blue])
  tab.click("Hint")
  expect guide(tab)[0] == "4 notes are wrong" and tab.count(css(".ring")) == 4
  expect tab.texts(css(".guide .sr-only")) == ["{three}, and blue on plate 7 of animal 1."]
}

test "with all that can be crossed out, removing the wrong notes leaves each run its one true home" {
  var noted = Board(generate(:easy, 1))
  for plate in 0..noted.plates.size {
    for color in Color.all { noted.cross_out(:color_plate(plate, color)) }
  }

  for home in copy noted.puzzle.herd.homes {
    for run in all_runs { noted.cross_out(:place_run(home, run)) }
  }

  tab = open_saved_game(PuzzleId {}, noted)
  tab.click("Hint")

  // Each of the 27 runs has one, and so have the 18 blank plates whose color is red or gold.
  expect tab.is_visible("45 notes are wrong") and tab.count(css(".ring")) == 45
  tab.click("Remove them")
  expect tab.texts(css(".entry .count")) == List.filled(27, Text("1"))
}

test "a hint goes away when the board changes, or a run is chosen" {
  tab = open_tab("/")
  tab.click("Hint")
  paint(tab, "..R")
  expect not tab.is_visible("Color it in")

  tab.click("Hint")
  expect tab.is_visible("Color it in")
  tab.click(css(entry("red-red-red")))
  expect not tab.is_visible("Color it in")
}

test "hints alone solve a herd at each level" {
  set_time_limit(120s)
  (address, answer) = each(
    ("/", first_answer),
    ("/?level=medium&herd=3", "GGRGBGRRR RRBRRGRB GGBBBRBGG RBBGBRGGG"),
    ("/?level=hard&herd=4", "BRGBGBRRRGR BBGGRBGRRBR GRGGGBBRBBB"),
  )
  tab = open_tab(address)
  while not tab.is_disabled("Hint") {
    tab.click("Hint")
    tab.click("Color it in")
  }

  expect shows_plates(tab, answer)
}
