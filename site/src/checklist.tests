import random
import test_tabs { BrowserTab, css, open_tab }
import ./fixtures { first_answer, first_givens, first_herd }
import ./page_helpers {
  count_of, counts, counts_that_changed, cross_out, drawn_color, entry, guide, homes_with, paint,
  shows_plates,
}
import ./runs { Run, all_runs }

with test_tabs

// These were worked out apart from the page. Home 7 has blank plates but isn't here, since its
// second plate would be blue under an unmarked blue.
const homes_for_all_blue = [0, 16, 17, 18, 22, 23, 32, 33, 34]

test "the checklist has every run once, with none placed at first" {
  tab = open_tab("/")
  expect tab.count(css(".entry")) == 27 and tab.is_visible("0 of 27 placed")
  expect tab.count(css(entry("gold-red-blue"))) == 1
}

test "an unused run shows where it could go, on its map and on the herd" {
  tab = open_tab("/")
  expect count_of(tab, "blue-blue-blue") == "{homes_for_all_blue.size}"
  expect homes_with(tab, "{entry("blue-blue-blue")} .lit") == homes_for_all_blue
  expect homes_with(tab, ".tag").is_empty()

  tab.click(css(entry("blue-blue-blue")))
  expect homes_with(tab, ".tag") == homes_for_all_blue
}

test "hovering shows a run's homes for as long as the mouse is there" {
  tab = open_tab("/")
  tab.hover(css(entry("blue-blue-blue")))
  expect homes_with(tab, ".tag") == homes_for_all_blue
  tab.hover(css("h1"))
  expect homes_with(tab, ".tag").is_empty()
}

test "a run that was pointed at leaves no tags on the next herd" {
  // In a narrow window, the taller herd pushes the checklist out from under the mouse.
  tab = open_tab("/?level=hard&herd=1")
  tab.resize(700, 1000)
  tab.hover(css(entry("red-red-red")))
  expect not homes_with(tab, ".tag").is_empty()
  tab.press_in("Hard", "right")
  tab.hover(css("h1"))
  expect tab.address() == first_herd
  expect homes_with(tab, ".tag").is_empty()
}

test "a run that's chosen by keyboard gets put down, though the mouse rests on another" {
  tab = open_tab("/")
  tab.hover(css(entry("blue-blue-gold")))
  tab.press_in(css(entry("blue-blue-blue")), "enter")
  tab.press("enter")
  expect shows_plates(tab, "BBB..G. ...RR.R. ...B... ..B..R.. .G..B..")
}

test "pressing a tag puts the run there, and checks it off" {
  tab = open_tab("/")
  tab.click(css(entry("blue-blue-blue")))
  tab.click("Put blue-blue-blue at plates 4–6 of animal 3")
  expect shows_plates(tab, "BB...G. ...RR.R. ...BBB. ..B..R.. .G..B..")
  expect count_of(tab, "blue-blue-blue") == "✓" and tab.is_visible("1 of 27 placed")
  expect homes_with(tab, ".tag").is_empty()

  tab.click("Blue-blue-blue is placed")
  expect homes_with(tab, ".found") == [18]
  expect guide(tab) == ["Blue-blue-blue is placed", "It's at plates 4–6 of animal 3."]
}

test "a repeated run isn't counted as placed" {
  tab = open_tab("/")
  paint(tab, "..R.... ........ ....... ...BR...")
  expect count_of(tab, "blue-blue-red") == "×2"
  expect homes_with(tab, "{entry("blue-blue-red")} .lit") == [0, 24]

  // The one that's placed is blue-red-red, on the fourth animal.
  expect tab.is_visible("1 of 27 placed")
}

test "a run that appears three times is counted, and lit in all three places" {
  tab = open_tab("/")
  paint(tab, "..R.... ........ ...BBR. ...BR...")
  tab.click("Blue-blue-red appears 3 times")
  expect count_of(tab, "blue-blue-red") == "×3"
  expect homes_with(tab, ".repeat") == [0, 18, 24] and homes_with(tab, ".found") == [0, 18, 24]
  expect guide(tab) == ["Blue-blue-red appears 3 times", "It can only have one home."]
}

test "a run that's left with no home says so" {
  tab = open_tab("/")
  paint(tab, first_answer[..first_answer.size - 1] + "B")
  tab.click("Blue-gold-red has nowhere to go")
  expect count_of(tab, "blue-gold-red") == "0"
  expect guide(tab)[1] == "Every run needs a home, so one of your plates has to change."

  paint(tab, first_answer)
  expect tab.is_visible("27 of 27 placed")
}

test "a crossed-out color takes away just the homes that need it, and their tags" {
  tab = open_tab("/")
  before = counts(tab)
  tab.click("Notes")
  cross_out(tab, 2, [:blue])
  expect counts_that_changed(tab, before) == [
    "blue-gold-gold 9 to 8",
    "blue-gold-blue 10 to 9",
    "blue-blue-gold 11 to 10",
    "blue-blue-blue 9 to 8",
  ]
  tab.click(css(entry("blue-blue-blue")))
  expect homes_with(tab, ".tag") == homes_for_all_blue[1..]
  expect homes_with(tab, "{entry("blue-blue-blue")} .lit") == homes_for_all_blue[1..]

  cross_out(tab, 2, [:gold])
  expect count_of(tab, "gold-gold-blue") == "3" and count_of(tab, "blue-blue-gold") == "9"
  expect drawn_color(tab, 2) == "blank"
}

test "a tag crosses its home out, keeps its run chosen, and is restored with Notes on or off" {
  tab = open_tab("/")
  before = counts(tab)
  tab.click("Notes")
  tab.click(css(entry("red-gold-gold")))
  tab.click("Cross out red-gold-gold at plates 6–8 of animal 4")
  expect counts_that_changed(tab, before) == ["red-gold-gold 2 to 1"]
  expect homes_with(tab, ".tag") == [2, 27] and homes_with(tab, ".tag:has(.cross)") == [27]
  expect homes_with(tab, "{entry("red-gold-gold")} .lit") == [2]

  tab.click("Cross out red-gold-gold at plates 3–5 of animal 1")
  expect guide(tab) == [
    "Your notes leave it nowhere to go",
    "Red-gold-gold needs a home. Press a crossed-out tag to restore it.",
  ]
  expect tab.is_visible("Red-gold-gold: Your notes leave it nowhere to go")
  expect count_of(tab, "red-gold-gold") == "0" and shows_plates(tab, first_givens)

  if each(true, false) { tab.click("Notes") }
  tab.click("Restore red-gold-gold at plates 3–5 of animal 1, which is crossed out")
  expect guide(tab)[0] == "Red-gold-gold could go in 1 place" and shows_plates(tab, first_givens)
  tab.click("Undo")
  expect homes_with(tab, ".tag:has(.cross)") == [2, 27]
}

test "the card says what pressing a chosen run's tags would do" {
  start = "Each tag points to the middle plate of a home for it. Press a tag to"
  tab = open_tab("/")
  tab.click(css(entry("red-gold-gold")))
  expect guide(tab) == ["Red-gold-gold could go in 2 places", "{start} put it there."]
  tab.click("Notes")
  expect guide(tab) == ["Red-gold-gold could go in 2 places", "{start} cross that home out."]
  tab.click("Cross out red-gold-gold at plates 6–8 of animal 4")
  expect guide(tab) == [
    "Red-gold-gold could go in 1 place",
    "{start} cross that home out, or a crossed-out one to restore it.",
  ]
}

test "a crossed-out home has no tag while it needs a crossed-out color" {
  tab = open_tab("/")
  tab.click("Notes")
  tab.click(css(entry("red-gold-gold")))
  tab.click(css("#tag-2"))
  cross_out(tab, 2, [:red])
  cross_out(tab, 28, [:gold])
  expect homes_with(tab, ".tag").is_empty()
  expect guide(tab)
    == ["Your notes leave it nowhere to go", "Red-gold-gold needs a color that you've crossed out."]

  cross_out(tab, 2, [:red])
  expect homes_with(tab, ".tag") == [2] and homes_with(tab, ".tag:has(.cross)") == [2]
}

test "a run's notes sleep while it's on the herd, and plates are still blamed for what they do" {
  tab = open_tab("/")
  tab.click("Notes")
  tab.click(css(entry("red-gold-gold")))
  for home in [2, 27] { tab.click(css("#tag-{home}")) }
  tab.click("Notes")
  paint(tab, "..RGG")
  expect guide(tab)[0] == "Red-gold-gold is placed" and homes_with(tab, ".tag").is_empty()

  tab.right_click(css("#plate-4"))
  expect homes_with(tab, ".tag:has(.cross)") == [2, 27]
  paint(tab, "....B.. ........ ....... ......B.")
  expect guide(tab)[0] == "Red-gold-gold has nowhere to go"
}

test "the keyboard reaches a run's tags even if all are crossed out, and stays on the one it presses" {
  tab = open_tab("/")
  tab.press("n")
  tab.press_in(css(entry("red-gold-gold")), "enter")
  for key in ["enter", "tab", "space"] { tab.press(key) }
  expect tab.is_focused("Restore red-gold-gold at plates 6–8 of animal 4, which is crossed out")
  tab.press("escape")
  tab.press_in(css(entry("red-gold-gold")), "enter")
  expect tab.is_focused("Restore red-gold-gold at plates 3–5 of animal 1, which is crossed out")
}

type Gesture = point | point_away | click | press_enter | press_escape | ask_for_hint | other_herd

// What the player has asked to see.
data Attention { pointed: Run? = none, chosen: Run? = none, has_hint: Bool = false }

fn Attention.press(edit self, run: Run) {
  @chosen = if @chosen == run { none } else { run }
  @has_hint = false
}

// Makes a gesture on the page and in the model.
fn Attention.make(edit self, tab: BrowserTab, gesture: Gesture, run: Run) {
  match gesture {
    :point => {
      tab.hover(css(entry(run.name())))
      @pointed = run
    }
    :point_away => {
      tab.hover(css("h1"))
      @pointed = none
    }
    :click => {
      tab.click(css(entry(run.name())))
      @pointed = run
      @press(run)
    }
    :press_enter => {
      tab.press_in(css(entry(run.name())), "enter")
      @press(run)
    }
    :press_escape => {
      tab.press("escape")
      self = Attention { pointed: @pointed }
    }
    :ask_for_hint => {
      tab.press("h")
      self = Attention { pointed: @pointed, has_hint: true }
    }
    :other_herd => {
      // It's one of the first two herds, which both start with every run unused.
      step = if tab.is_disabled("Previous herd") { "Following herd" } else { "Previous herd" }
      tab.press_in(step, "enter")
      tab.hover(css("h1"))
      self = Attention {}
    }
  }
}

// There's a tag for each home that the checklist counts for this run, and there are no others.
fn has_tags_for(tab: BrowserTab, run: Run?) -> Bool {
  tags = tab.count(css(".tag"))
  shown = run else return tags == 0
  tab.count(css(".tag[aria-label^='Put {shown.name()} at']")) == tags
    and count_of(tab, shown.name()) == "{tags}"
}

test "however mouse and keys are mixed, the tags are the chosen run's, or else the pointed one's" {
  set_time_limit(120s)
  var rng = random.new(each(1..=6)), attention = Attention {}
  tab = open_tab("/")

  // With just a few runs, the same one often comes up twice.
  first = rng.below(all_runs.size - 2)
  for _ in 0..30 {
    gesture = rng.choice(Gesture.all) else panic("there are gestures")
    attention.make(tab, gesture, all_runs[first + rng.below(3)])

    if attention.chosen is some(run) {
      expect guide(tab)[0].lower_ascii().starts_with(run.name())
      expect has_tags_for(tab, run)
    } else {
      expect has_tags_for(tab, if attention.has_hint { none } else { attention.pointed })
    }
  }
}
