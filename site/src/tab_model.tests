// A plain model of one tab, which tabs.tests plays beside the page. It takes the proved rules' word
// for what a board does, and shares no code with the page's state or its saving.
import random { Rng }
import test_tabs { BrowserTab, css }
import ./board { Board }
import ./fixtures { damage_warning, link_question }
import ./helpers { link_letters }
import ./hints { follow, hint_for }
import ./moves { Move }
import ./page_helpers { entry, press_plate, shows_board }
import ./puzzle_ids { PuzzleId }
import ./runs { Color, all_runs }
import ./standings { standing_of }

pub type Step =
  | press
  | erase
  | place_run
  | ask
  | follow
  | undo
  | redo
  | start_over
  | other_herd
  | reload
  | flip_notes
  | color_key
  | ask_and_follow
  | copy_link
  | open_link

// What one tab keeps to itself. `herd` is 0 or 1, since the tabs move between two herds.
pub data Sitting {
  tab: BrowserTab,
  herd: Int = 0,
  past: List<Board> = [],
  future: List<Board> = [],
  has_hint: Bool = false,
  is_noting: Bool = false,
}

// `first` is the first of the sitting's two herds.
pub fn expect_sitting(sitting: Sitting, first: PuzzleId, expected: Board) {
  tab = sitting.tab
  expect tab.address() == "/?level={first.level.name}&herd={first.number + sitting.herd}"
  expect shows_board(tab, expected)
  expect tab.is_visible("Every flush, just once!") == expected.is_solved()
  expect tab.count(css(".hint")) == Int(sitting.has_hint)
  expect not tab.is_visible(link_question) and not tab.is_visible(damage_warning)
  expect tab.is_disabled("Undo") == sitting.past.is_empty()
  expect tab.attribute(css(".notes"), "aria-checked") == "{sitting.is_noting}"
  expect tab.is_disabled("Redo") == sitting.future.is_empty()
}

// Takes a step on the page and in the model, and returns the board that the herd should now have.
// So do the functions that it calls.
pub fn Sitting.take_step(edit self, before: Board, step: Step, plate: Int, edit rng: Rng) -> Board {
  after = match step {
    :press => @press(before, plate)
    :color_key => @press_color_key(before, plate, Color.all[rng.below(3)])
    :erase => @erase(before, plate)
    :place_run => @press_tag(before, edit rng)
    :flip_notes => @flip_notes(before)
    :ask => @ask(before)
    :follow => @follow(before)
    :ask_and_follow => @follow(@ask(before))
    :start_over => @start_over(before)
    :undo => @undo(before)
    :redo => @redo(before)
    :other_herd => @open_other_herd(before)
    :reload => @reload(before)
    :copy_link => @copy_link(before)
    :open_link => @open_link(before, edit rng)
  }

  if after == before { return before }
  @has_hint = false

  // A link isn't a step for undo if the player had colored nothing.
  is_fresh_link = step == :open_link and before.plates == before.puzzle.givens
  if step is not :undo | :redo and not is_fresh_link {
    @past.push(before)
    @future.clear()
  }

  after
}

// The tab has opened this herd, or heard that another tab changed it.
pub fn Sitting.begin_again(edit self, herd: Int) {
  self = Sitting { tab: @tab, herd, is_noting: @is_noting }
}

const color_cycle: List<Color?> = [none, :red, :gold, :blue]

fn Sitting.press(self, before: Board, plate: Int) -> Board {
  press_plate(@tab, plate)
  if not @is_noting {
    turn = color_cycle.find(before.plates[plate]) else panic("the cycle has every color")
    return with_color(before, plate, color_cycle[(turn + 1) % 4])
  }

  match crossed_on(before, plate) {
    [] => with_crossed(before, plate, [:red])
    [:red] => with_crossed(before, plate, [:gold])
    [:gold] => with_crossed(before, plate, [:blue])
    else => with_crossed(before, plate, [])
  }
}

fn Sitting.press_color_key(self, before: Board, plate: Int, color: Color) -> Board {
  @tab.press_in(css("#plate-{plate}"), color.name[..1])
  if not @is_noting {
    return with_color(before, plate, if before.plates[plate] == color { none } else { color })
  }

  flipped = Color.all.filter(it => crossed_on(before, plate).has(it) != (it == color))
  if flipped.size < 3 { with_crossed(before, plate, flipped) } else { before }
}

fn Sitting.erase(self, before: Board, plate: Int) -> Board {
  @tab.press_in(css("#plate-{plate}"), "backspace")
  with_color(with_crossed(before, plate, []), plate, none)
}

fn Sitting.press_tag(self, before: Board, edit rng: Rng) -> Board {
  entries = all_runs.map(run => standing_of(before, run))
  chosen = rng.choice(entries.filter(it => not it.tags.is_empty())) else return before
  home = chosen.tags[rng.below(chosen.tags.size)]
  @tab.press_in(css(entry(chosen.run.name())), "enter")
  @tab.click(css("#tag-{home}"))

  move = Move.place_run(home, chosen.run)
  var notes = copy before.notes
  if notes.swap_remove(move) or (@is_noting and notes.add(move)) {
    @tab.press("escape")
    return Board.resume(before.puzzle, before.plates, notes)
  }

  var after = copy before
  after.make(move)
  after
}

fn Sitting.flip_notes(edit self, before: Board) -> Board {
  @press_key("n")
  @is_noting = not @is_noting
  before
}

fn Sitting.ask(edit self, before: Board) -> Board {
  @press_key("h")
  @has_hint = not before.is_solved()
  before
}

fn Sitting.follow(self, before: Board) -> Board {
  @press_key("f")
  var after = copy before
  if @has_hint {
    follow(edit after, hint_for(before) else panic("it isn't solved"))
  }

  after
}

fn Sitting.start_over(self, before: Board) -> Board {
  if before.plates != before.puzzle.givens or not before.notes.is_empty() {
    @tab.click("Start over")
  }

  Board(before.puzzle)
}

fn Sitting.undo(edit self, before: Board) -> Board {
  @press_key("ctrl+z")
  after = @past.pop() else return before
  @future.push(before)
  after
}

fn Sitting.redo(edit self, before: Board) -> Board {
  @press_key("ctrl+shift+z")
  after = @future.pop() else return before
  @past.push(before)
  after
}

fn Sitting.open_other_herd(edit self, before: Board) -> Board {
  @tab.click(if @herd == 0 { "Following herd" } else { "Previous herd" })
  @begin_again(1 - @herd)
  before
}

fn Sitting.reload(edit self, before: Board) -> Board {
  @tab.reload()
  self = Sitting { tab: @tab, herd: @herd }
  before
}

fn Sitting.copy_link(self, before: Board) -> Board {
  @tab.set_clipboard("")
  @tab.click("Copy link")
  expect @tab.copied() == "https://page.test{link_to(@tab, before)}"
  before
}

fn Sitting.open_link(edit self, before: Board, edit rng: Rng) -> Board {
  var linked = copy before
  for _ in 0..rng.below(8) {
    linked.paint(rng.below(linked.plates.size), color_cycle[rng.below(4)])
  }

  @tab.visit(link_to(@tab, linked))
  self = Sitting { tab: @tab, herd: @herd }
  costs_a_color = any at, own in before.plates { own is not none and linked.plates[at] != own }
  if not costs_a_color { return linked }

  // No color of the player's goes unless they say so, whatever else they do next.
  expect @tab.is_visible(link_question) and shows_board(@tab, before)
  match rng.below(7) {
    0 => @tab.click("Keep mine")
    1 => @tab.press("escape")
    2 => @tab.reload()
    3 => @tab.visit(@tab.address())
    else => {
      @tab.click("Use the link's")
      return linked
    }
  }

  before
}

fn Sitting.press_key(self, key: Str) { @tab.press_in(css("#plate-0"), key) }

// The board with this color on a plate, unless it's solved.
fn with_color(before: Board, plate: Int, color: Color?) -> Board {
  var after = copy before
  if not before.is_solved() { after.paint(plate, color) }
  after
}

fn crossed_on(board: Board, plate: Int) -> List<Color> {
  Color.all.filter(color => board.notes.has(:color_plate(plate, color)))
}

// The board with just these colors crossed out on a plate, if that's blank.
fn with_crossed(before: Board, plate: Int, colors: [Color]) -> Board {
  if before.plates[plate] is not none { return before }
  var notes = before.notes.filter(note => not (note is :color_plate(own, _) and own == plate))
  for color in colors { notes.add(:color_plate(plate, color)) }
  Board.resume(before.puzzle, before.plates, notes)
}

// The link to a tab's herd, with this board's colors.
fn link_to(tab: BrowserTab, shown: Board) -> Text { "{tab.address()}&colors={link_letters(shown)}" }
