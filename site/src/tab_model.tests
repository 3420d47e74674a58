// A plain model of one tab, which tabs.tests plays beside the page. It takes the proved rules' word
// for what a board does, and shares no code with the page's state or its saving.
import random { Rng }
import test_tabs { BrowserTab, css }
import ./board { Board }
import ./fixtures { damage_warning, link_question }
import ./helpers { write_plates }
import ./hints { follow, hint_for }
import ./moves { Move }
import ./page_helpers { entry, press_plate, shows_board }
import ./progress { PuzzleId }
import ./runs { Color, all_runs }
import ./standings { standing_of }

pub type Step =
  | press
  | erase
  | place_run
  | ask
  | follow
  | undo
  | redo
  | start_over
  | other_herd
  | reload
  | flip_notes
  | color_key
  | ask_and_follow
  | copy_link
  | open_link

// What one tab keeps to itself. `herd` is 0 or 1, since the tabs move between two herds.
pub data Sitting {
  tab: BrowserTab,
  herd: Int = 0,
  past: List<Board> = [],
  future: List<Board> = [],
  has_hint: Bool = false,
  is_noting: Bool = false,
}

// The board with just these colors crossed out on a plate, if that's blank.
fn with_crossed(before: Board, plate: Int, colors: [Color]) -> Board {
  if before.plates[plate] is not none { return before }
  var notes = before.notes.filter(note => not (note is :color_plate(own, _) and own == plate))
  for color in colors { notes.add(:color_plate(plate, color)) }
  Board.resume(before.puzzle, before.plates, notes)
}

// The link to a tab's herd, with this board's colors.
fn link_to(tab: BrowserTab, shown: Board) -> Text {
  letters = write_plates(shown.puzzle.herd, shown.plates).lower_ascii()
  "{tab.address()}&colors={letters.replace(".", "x").replace(" ", "-")}"
}

// Takes a step on the page and in the model, and returns the board that the herd should now have.
pub fn take_step(
  edit sitting: Sitting,
  before: Board,
  step: Step,
  plate: Int,
  edit rng: Rng,
) -> Board {
  tab = copy sitting.tab
  crossed = Color.all.filter(color => before.notes.has(:color_plate(plate, color)))
  var after = copy before
  match step {
    :flip_notes => {
      tab.press_in(css("#plate-0"), "n")
      sitting.is_noting = not sitting.is_noting
    }
    :color_key => {
      color = Color.all[rng.below(3)]
      tab.press_in(css("#plate-{plate}"), color.name[..1])
      flipped = Color.all.filter(it => crossed.has(it) != (it == color))
      if sitting.is_noting {
        if flipped.size < 3 { after = with_crossed(before, plate, flipped) }
      } else if not before.is_solved() {
        after.paint(plate, if before.plates[plate] == color { none } else { color })
      }
    }
    :press if sitting.is_noting => {
      press_plate(tab, plate)
      after = match crossed {
        [] => with_crossed(before, plate, [:red])
        [:red] => with_crossed(before, plate, [:gold])
        [:gold] => with_crossed(before, plate, [:blue])
        else => with_crossed(before, plate, [])
      }
    }
    :press => {
      press_plate(tab, plate)
      cycle: List<Color?> = [none, :red, :gold, :blue]
      turn = cycle.find(before.plates[plate]) else panic("the cycle has every color")
      if not before.is_solved() { after.paint(plate, cycle[(turn + 1) % 4]) }
    }
    :erase => {
      tab.press_in(css("#plate-{plate}"), "backspace")
      after = with_crossed(before, plate, [])
      if not before.is_solved() { after.paint(plate, none) }
    }
    :place_run => {
      entries = all_runs.map(run => standing_of(before, run))
      chosen = rng.choice(entries.filter(it => not it.tags.is_empty())) else return before
      home = chosen.tags[rng.below(chosen.tags.size)]
      tab.press_in(css(entry(chosen.run.name())), "enter")
      tab.click(css("#offer-{home}"))
      move = Move.place_run(home, chosen.run)
      var notes = copy before.notes
      if notes.swap_remove(move) or (sitting.is_noting and notes.add(move)) {
        after = Board.resume(before.puzzle, before.plates, notes)
        tab.press("escape")
      } else {
        after.make(move)
      }
    }
    :ask => {
      tab.press_in(css("#plate-0"), "h")
      sitting.has_hint = not before.is_solved()
    }
    :follow => {
      tab.press_in(css("#plate-0"), "f")
      if sitting.has_hint {
        follow(edit after, hint_for(before) else panic("it isn't solved"))
      }
    }
    :ask_and_follow => {
      for key in ["h", "f"] { tab.press_in(css("#plate-0"), key) }
      follow(edit after, hint_for(before) else return before)
    }
    :start_over => {
      if before.plates != before.puzzle.givens or not before.notes.is_empty() {
        tab.click("Start over")
      }

      after = Board(before.puzzle)
    }
    :undo => {
      tab.press_in(css("#plate-0"), "ctrl+z")
      after = sitting.past.pop() else return before
      sitting.future.push(before)
    }
    :redo => {
      tab.press_in(css("#plate-0"), "ctrl+shift+z")
      after = sitting.future.pop() else return before
      sitting.past.push(before)
    }
    :other_herd => {
      tab.click(if sitting.herd == 0 { "Following herd" } else { "Previous herd" })
      sitting = Sitting { tab, herd: 1 - sitting.herd, is_noting: sitting.is_noting }
    }
    :reload => {
      tab.reload()
      sitting = Sitting { tab, herd: sitting.herd }
    }
    :copy_link => {
      tab.set_clipboard("")
      tab.click("Copy link")
      expect tab.copied() == "https://page.test{link_to(tab, before)}"
    }
    :open_link => {
      colors: List<Color?> = [none, :red, :gold, :blue]
      for _ in 0..rng.below(8) {
        after.paint(rng.below(after.plates.size), colors[rng.below(4)])
      }

      tab.visit(link_to(tab, after))
      sitting = Sitting { tab, herd: sitting.herd }
      if before.plates == before.puzzle.givens { return after }

      // No color of the player's goes unless they say so, whatever else they do next.
      if any at, own in before.plates { own is not none and after.plates[at] != own } {
        expect tab.is_visible(link_question) and shows_board(tab, before)
        match rng.below(7) {
          0 => tab.click("Keep mine")
          1 => tab.press("escape")
          2 => tab.reload()
          3 => tab.visit(tab.address())
          else => {
            tab.click("Use the link's")
            sitting.past.push(before)
            return after
          }
        }

        return before
      }
    }
  }

  if after == before { return before }
  sitting.has_hint = false
  if step is not :undo | :redo {
    sitting.past.push(before)
    sitting.future.clear()
  }

  after
}

// `first` is the first of the sitting's two herds.
pub fn expect_sitting(sitting: Sitting, first: PuzzleId, expected: Board) {
  tab = sitting.tab
  expect tab.address() == "/?level={first.level.name}&herd={first.number + sitting.herd}"
  expect shows_board(tab, expected)
  expect tab.is_visible("Every flush, just once!") == expected.is_solved()
  expect tab.count(css(".hint")) == Int(sitting.has_hint)
  expect not tab.is_visible(link_question) and not tab.is_visible(damage_warning)
  expect tab.is_disabled("Undo") == sitting.past.is_empty()
  expect tab.attribute(css(".notes"), "aria-checked") == "{sitting.is_noting}"
  expect tab.is_disabled("Redo") == sitting.future.is_empty()
}
