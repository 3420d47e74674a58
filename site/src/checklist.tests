import random
import test_tabs { BrowserTab, css, open_tab }
import ./page_helpers { first_answer, guide, homes_with, paint, shows_plates }
import ./runs { Run, all_runs }

with test_tabs

fn entry(run: Str) -> Text { "[data-run='{run}']" }

fn count_of(tab: BrowserTab, run: Str) -> Text { tab.texts(css("{entry(run)} .count")).join("") }

// These were worked out apart from the page. Home 7 has blank plates but isn't here, since its
// second plate would be blue under an unmarked blue.
const homes_for_all_blue = [0, 16, 17, 18, 22, 23, 32, 33, 34]

test "the checklist has every run once, with none placed at first" {
  tab = open_tab("/")
  expect tab.count(css(".entry")) == 27 and tab.is_visible("0 of 27 placed")
  expect tab.count(css(entry("gold-red-blue"))) == 1
}

test "an unused run shows where it could go, on its map and on the herd" {
  tab = open_tab("/")
  expect count_of(tab, "blue-blue-blue") == "{homes_for_all_blue.size}"
  expect homes_with(tab, "{entry("blue-blue-blue")} .lit") == homes_for_all_blue
  expect homes_with(tab, ".offer").is_empty()

  tab.click(css(entry("blue-blue-blue")))
  expect homes_with(tab, ".offer") == homes_for_all_blue
}

test "hovering shows a run's homes for as long as the mouse is there" {
  tab = open_tab("/")
  tab.hover(css(entry("blue-blue-blue")))
  expect homes_with(tab, ".offer") == homes_for_all_blue
  tab.hover(css("h1"))
  expect homes_with(tab, ".offer").is_empty()
}

test "a run that was pointed at leaves no tags on the next herd" {
  // In a narrow window, the taller herd pushes the checklist out from under the mouse.
  tab = open_tab("/?level=hard&herd=1")
  tab.resize(700, 1000)
  tab.hover(css(entry("red-red-red")))
  expect not homes_with(tab, ".offer").is_empty()
  tab.press_in("Hard", "right")
  tab.hover(css("h1"))
  expect tab.address() == "/?level=easy&herd=1"
  expect homes_with(tab, ".offer").is_empty()
}

test "a run that's chosen by keyboard gets put down, though the mouse rests on another" {
  tab = open_tab("/")
  tab.hover(css(entry("blue-blue-gold")))
  tab.press_in(css(entry("blue-blue-blue")), "enter")
  tab.press("enter")
  expect shows_plates(tab, "BBB..G. ...RR.R. ...B... ..B..R.. .G..B..")
}

test "pressing a tag puts the run there, and checks it off" {
  tab = open_tab("/")
  tab.click(css(entry("blue-blue-blue")))
  tab.click("Put blue-blue-blue at plates 4–6 of animal 3")
  expect shows_plates(tab, "BB...G. ...RR.R. ...BBB. ..B..R.. .G..B..")
  expect count_of(tab, "blue-blue-blue") == "✓" and tab.is_visible("1 of 27 placed")
  expect homes_with(tab, ".offer").is_empty()

  tab.click("Blue-blue-blue is placed")
  expect homes_with(tab, ".found") == [18]
  expect guide(tab) == ["Blue-blue-blue is placed", "It's at plates 4–6 of animal 3."]
}

test "a repeated run isn't counted as placed" {
  tab = open_tab("/")
  paint(tab, "..R.... ........ ....... ...BR...")
  expect count_of(tab, "blue-blue-red") == "×2"
  expect homes_with(tab, "{entry("blue-blue-red")} .lit") == [0, 24]

  // The one that's placed is blue-red-red, on the fourth animal.
  expect tab.is_visible("1 of 27 placed")
}

test "a run that appears three times is counted, and lit in all three places" {
  tab = open_tab("/")
  paint(tab, "..R.... ........ ...BBR. ...BR...")
  tab.click("Blue-blue-red appears 3 times")
  expect count_of(tab, "blue-blue-red") == "×3"
  expect homes_with(tab, ".repeat") == [0, 18, 24] and homes_with(tab, ".found") == [0, 18, 24]
  expect guide(tab) == ["Blue-blue-red appears 3 times", "It can only have one home."]
}

test "a run that's left with no home says so" {
  tab = open_tab("/")
  paint(tab, first_answer[..first_answer.size - 1] + "B")
  tab.click("Blue-gold-red has nowhere to go")
  expect count_of(tab, "blue-gold-red") == "0"
  expect guide(tab)[1] == "Every run needs a home, so one of your plates has to change."

  paint(tab, first_answer)
  expect tab.is_visible("27 of 27 placed")
}

type Gesture = point | point_away | click | press_enter | press_escape | ask_for_hint | other_herd

// What the player has asked to see.
data Attention { pointed: Run? = none, chosen: Run? = none, has_hint: Bool = false }

fn Attention.press(edit self, run: Run) {
  @chosen = if @chosen == run { none } else { run }
  @has_hint = false
}

// Makes a gesture on the page and in the model.
fn Attention.make(edit self, tab: BrowserTab, gesture: Gesture, run: Run) {
  match gesture {
    :point => {
      tab.hover(css(entry(run.name())))
      @pointed = run
    }
    :point_away => {
      tab.hover(css("h1"))
      @pointed = none
    }
    :click => {
      tab.click(css(entry(run.name())))
      @pointed = run
      @press(run)
    }
    :press_enter => {
      tab.press_in(css(entry(run.name())), "enter")
      @press(run)
    }
    :press_escape => {
      tab.press("escape")
      self = Attention { pointed: @pointed }
    }
    :ask_for_hint => {
      tab.press("h")
      self = Attention { pointed: @pointed, has_hint: true }
    }
    :other_herd => {
      // It's one of the first two herds, which both start with every run unused.
      step = if tab.is_disabled("Previous herd") { "Following herd" } else { "Previous herd" }
      tab.press_in(step, "enter")
      tab.hover(css("h1"))
      self = Attention {}
    }
  }
}

// There's a tag for each home that the checklist counts for this run, and there are no others.
fn has_tags_for(tab: BrowserTab, run: Run?) -> Bool {
  tags = tab.count(css(".offer"))
  shown = run else return tags == 0
  tab.count(css(".offer[aria-label^='Put {shown.name()} at']")) == tags
    and count_of(tab, shown.name()) == "{tags}"
}

test "however mouse and keys are mixed, the tags are the chosen run's, or else the pointed one's" {
  set_time_limit(120s)
  var rng = random.new(each(1..=6)), attention = Attention {}
  tab = open_tab("/")

  // With just a few runs, the same one often comes up twice.
  first = rng.below(all_runs.size - 2)
  for _ in 0..30 {
    gesture = rng.choice(Gesture.all) else panic("there are gestures")
    attention.make(tab, gesture, all_runs[first + rng.below(3)])

    if attention.chosen is some(run) {
      expect guide(tab)[0].lower_ascii().starts_with(run.name())
      expect has_tags_for(tab, run)
    } else {
      expect has_tags_for(tab, if attention.has_hint { none } else { attention.pointed })
    }
  }
}
