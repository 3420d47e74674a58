// The rules' functions are proved, so these take their word, and check what the page does with
// them.
import json
import random { Rng }
import test_tabs { BrowserTab, css, open_blank_tab, open_tab, wait }
import ./fixtures { damage_warning, hard_link, link_question }
import ./helpers { careless_play, states_of_play, write_plates }
import ./herd { Pair }
import ./links { write_colors }
import ./page_helpers { draws_just, entry, homes_with, press_plate, saved_texts, shows_board }
import ./progress { Progress }
import ./runs { Color }

with test_tabs

// The helpers pick the level by the number.
fn id_of(number: Int) -> PuzzleId { PuzzleId { level: Level.all[number % 3], number } }

fn open_saved_game(id: PuzzleId, played: Board, browser: Str = "tab") -> BrowserTab {
  var progress = Progress { recent: [id] }
  progress.plates[id.name()] = played.plates
  progress.notes[id.name()] = played.notes
  tab = open_blank_tab(browser: browser)
  tab.store(:local, "progress", json.encode(progress))
  tab.visit("/")
  tab
}

fn draws_pairs(tab: BrowserTab, kind: Str, pairs: [Pair]) -> Bool {
  draws_just(tab, kind, pairs.map(pair => "{kind}[data-plates='{pair.upper} {pair.lower}']"))
}

test "at any point of a careless game, the marks, lights and checklist are the board's" {
  set_time_limit(120s)
  number = each(1..=24)
  states = careless_play(u16(number), number)
  played = states[(states.size - 1) * number / 24]
  tab = open_saved_game(id_of(number), played)
  expect shows_board(tab, played)
  expect homes_with(tab, ".repeat") == played.repeated_homes()
  expect draws_pairs(tab, ".mark", played.puzzle.herd.pairs.filter(pair => pair.is_marked))
  expect draws_pairs(tab, ".broken", played.broken_pairs())

  expect_checklist(tab, played)
}

test "with notes all over a careless game, the lights are as ever, and the tags and checklist are the board's" {
  set_time_limit(120s)
  number = each(1..=6)
  states = careless_play(u16(number), number)
  plain = states[(states.size - 1) * number / 12]
  var rng = random.new(number), noted = Board(plain.puzzle)
  for _ in 0..20 {
    noted.cross_out(:color_plate(rng.below(plain.plates.size), Color.all[rng.below(3)]))
  }

  for _ in 0..300 {
    noted.cross_out(:place_run(plain.puzzle.herd.homes[rng.below(27)], all_runs[rng.below(27)]))
  }

  // The notes were made first, so some of them are asleep.
  played = Board.resume(plain.puzzle, plain.plates, noted.notes)
  tab = open_saved_game(id_of(number), played)
  expect shows_board(tab, played) and not played.notes.is_empty()
  expect homes_with(tab, ".repeat") == plain.repeated_homes()
  expect draws_pairs(tab, ".broken", plain.broken_pairs())
  expect_checklist(tab, played)
  for run in all_runs {
    tab.click(css(entry(run.name())))
    tags = standing_of(played, run).tags
    expect homes_with(tab, ".offer") == tags
    expect homes_with(tab, ".offer:has(.cross)")
      == tags.filter(home => played.notes.has(:place_run(home, run)))
  }
}

test "with all that can be crossed out, removing the wrong notes leaves each run its one true home" {
  var noted = Board(generate(:easy, 1))
  for plate in 0..noted.plates.size {
    for color in Color.all { noted.cross_out(:color_plate(plate, color)) }
  }

  for home in copy noted.puzzle.herd.homes {
    for run in all_runs { noted.cross_out(:place_run(home, run)) }
  }

  tab = open_saved_game(PuzzleId {}, noted)
  tab.click("Hint")

  // Each of the 27 runs has one, and so have the 18 blank plates whose color is red or gold.
  expect tab.is_visible("45 notes are wrong") and tab.count(css(".ring")) == 45
  tab.click("Remove them")
  expect tab.texts(css(".entry .count")) == List.filled(27, Text("1"))
}

fn expect_checklist(tab: BrowserTab, played: Board) {
  expected = all_runs.map(run => standing_of(played, run))
  expect tab.is_visible("{expected.count(it => it.status == :placed)} of 27 placed")
  for standing in expected {
    run = standing.run.name()
    expect tab.attribute(css(entry(run)), "data-status") == standing.status.name
    expect homes_with(tab, "{entry(run)} .lit") == standing.homes
  }

  expect tab.texts(css(".entry .count")) == expected.map(standing => match standing.status {
    :unused | :stranded | :crossed_out => "{standing.homes.size}"
    :placed => "✓"
    :repeated => "×{standing.homes.size}"
  })
}

type Step =
  | press
  | erase
  | place_run
  | ask
  | follow
  | undo
  | redo
  | start_over
  | other_herd
  | reload
  | flip_notes
  | color_key
  | ask_and_follow
  | copy_link
  | open_link

// What one tab keeps to itself. `herd` is 0 or 1, since the tabs move between two herds.
data Sitting {
  tab: BrowserTab,
  herd: Int = 0,
  past: List<Board> = [],
  future: List<Board> = [],
  has_hint: Bool = false,
  is_noting: Bool = false,
}

// The board with just these colors crossed out on a plate, if that's blank.
fn with_crossed(before: Board, plate: Int, colors: [Color]) -> Board {
  if before.plates[plate] is not none { return before }
  var notes = before.notes.filter(note => not (note is :color_plate(own, _) and own == plate))
  for color in colors { notes.add(:color_plate(plate, color)) }
  Board.resume(before.puzzle, before.plates, notes)
}

// The link to a tab's herd, with this board's colors.
fn link_to(tab: BrowserTab, shown: Board) -> Text {
  letters = write_plates(shown.puzzle.herd, shown.plates).lower_ascii()
  "{tab.address()}&colors={letters.replace(".", "x").replace(" ", "-")}"
}

// Takes a step on the page and in the model, and returns the board that the herd should now have.
fn take_step(edit sitting: Sitting, before: Board, step: Step, plate: Int, edit rng: Rng) -> Board {
  tab = copy sitting.tab
  crossed = Color.all.filter(color => before.notes.has(:color_plate(plate, color)))
  var after = copy before
  match step {
    :flip_notes => {
      tab.press_in(css("#plate-0"), "n")
      sitting.is_noting = not sitting.is_noting
    }
    :color_key => {
      color = Color.all[rng.below(3)]
      tab.press_in(css("#plate-{plate}"), color.name[..1])
      flipped = Color.all.filter(it => crossed.has(it) != (it == color))
      if sitting.is_noting {
        if flipped.size < 3 { after = with_crossed(before, plate, flipped) }
      } else if not before.is_solved() {
        after.paint(plate, if before.plates[plate] == color { none } else { color })
      }
    }
    :press if sitting.is_noting => {
      press_plate(tab, plate)
      after = match crossed {
        [] => with_crossed(before, plate, [:red])
        [:red] => with_crossed(before, plate, [:gold])
        [:gold] => with_crossed(before, plate, [:blue])
        else => with_crossed(before, plate, [])
      }
    }
    :press => {
      press_plate(tab, plate)
      cycle: List<Color?> = [none, :red, :gold, :blue]
      turn = cycle.find(before.plates[plate]) else panic("the cycle has every color")
      if not before.is_solved() { after.paint(plate, cycle[(turn + 1) % 4]) }
    }
    :erase => {
      tab.press_in(css("#plate-{plate}"), "backspace")
      after = with_crossed(before, plate, [])
      if not before.is_solved() { after.paint(plate, none) }
    }
    :place_run => {
      entries = all_runs.map(run => standing_of(before, run))
      chosen = rng.choice(entries.filter(it => not it.tags.is_empty())) else return before
      home = chosen.tags[rng.below(chosen.tags.size)]
      tab.press_in(css(entry(chosen.run.name())), "enter")
      tab.click(css("#offer-{home}"))
      move = Move.place_run(home, chosen.run)
      var notes = copy before.notes
      if notes.swap_remove(move) or (sitting.is_noting and notes.add(move)) {
        after = Board.resume(before.puzzle, before.plates, notes)
        tab.press("escape")
      } else {
        after.make(move)
      }
    }
    :ask => {
      tab.press_in(css("#plate-0"), "h")
      sitting.has_hint = not before.is_solved()
    }
    :follow => {
      tab.press_in(css("#plate-0"), "f")
      if sitting.has_hint {
        follow(edit after, hint_for(before) else panic("it isn't solved"))
      }
    }
    :ask_and_follow => {
      for key in ["h", "f"] { tab.press_in(css("#plate-0"), key) }
      follow(edit after, hint_for(before) else return before)
    }
    :start_over => {
      if before.plates != before.puzzle.givens or not before.notes.is_empty() {
        tab.click("Start over")
      }

      after = Board(before.puzzle)
    }
    :undo => {
      tab.press_in(css("#plate-0"), "ctrl+z")
      after = sitting.past.pop() else return before
      sitting.future.push(before)
    }
    :redo => {
      tab.press_in(css("#plate-0"), "ctrl+shift+z")
      after = sitting.future.pop() else return before
      sitting.past.push(before)
    }
    :other_herd => {
      tab.click(if sitting.herd == 0 { "Following herd" } else { "Previous herd" })
      sitting = Sitting { tab, herd: 1 - sitting.herd, is_noting: sitting.is_noting }
    }
    :reload => {
      tab.reload()
      sitting = Sitting { tab, herd: sitting.herd }
    }
    :copy_link => {
      tab.set_clipboard("")
      tab.click("Copy link")
      expect tab.copied() == "https://page.test{link_to(tab, before)}"
    }
    :open_link => {
      colors: List<Color?> = [none, :red, :gold, :blue]
      for _ in 0..rng.below(8) {
        after.paint(rng.below(after.plates.size), colors[rng.below(4)])
      }

      tab.visit(link_to(tab, after))
      sitting = Sitting { tab, herd: sitting.herd }
      if before.plates == before.puzzle.givens { return after }

      // No color of the player's goes unless they say so, whatever else they do next.
      if any at, own in before.plates { own is not none and after.plates[at] != own } {
        expect tab.is_visible(link_question) and shows_board(tab, before)
        match rng.below(7) {
          0 => tab.click("Keep mine")
          1 => tab.press("escape")
          2 => tab.reload()
          3 => tab.visit(tab.address())
          else => {
            tab.click("Use the link's")
            sitting.past.push(before)
            return after
          }
        }

        return before
      }
    }
  }

  if after == before { return before }
  sitting.has_hint = false
  if step is not :undo | :redo {
    sitting.past.push(before)
    sitting.future.clear()
  }

  after
}

// Links are mixed in by a test of their own.
const linkless_steps = Step.all.filter(step => step is not :copy_link | :open_link)

// Leaving a herd forgets its history, so those steps are drawn less often.
const common_steps: List<Step> = [:press, :place_run, :ask, :ask, :follow, :follow, :undo, :redo]

test "two tabs that take turns agree with a plain model of saving, undo and hints" {
  set_time_limit(120s)
  number = each(1..=6)

  // The first herd is one plate from solved, so that games reach the end too.
  first = states_of_play(u16(number), number).last() else panic("some plate is blank")
  take_turns(
    number,
    first,
    linkless_steps.filter(step => step is not :flip_notes | :color_key | :ask_and_follow)
      + common_steps,
    none,
  )
}

// With a few blank plates, and presses on just two of them, notes pile up, sleep and wake.
test "two tabs that take turns agree with that model when they make notes too" {
  set_time_limit(120s)
  number = each(1..=6)
  states = states_of_play(u16(number), number)
  first = states[states.size - 4]
  blanks = List.filled_by(first.plates.size, plate => plate).filter(it => first.plates[it] is none)
  noting: List<Step> = [
    :flip_notes, :flip_notes, :press, :color_key, :color_key, :color_key, :color_key, :erase,
    :place_run, :ask_and_follow,
  ]
  take_turns(number, first, linkless_steps + common_steps + noting, blanks[..2])
}

test "two tabs that take turns agree with that model when they copy and open links too" {
  set_time_limit(120s)
  number = each(1..=3)
  first = careless_play(u16(number), number)[10]
  linking: List<Step> = [:copy_link, :copy_link, :open_link, :open_link, :flip_notes, :color_key]
  take_turns(number, first, Step.all + common_steps + linking, none)
}

test "a tab saves nothing until it's seen, and then does what it would if it were opened just then" {
  set_time_limit(120s)
  number = each(1..=3)
  states = careless_play(u16(number), number)
  (id, played) = (id_of(number), states[5])
  plain = "/?level={id.level.name}&herd={number}"
  address = each(
    "/",
    plain,
    "/?level=hard&herd=9",
    hard_link,
    "{plain}&colors={write_colors(played.puzzle.herd, played.plates)}",
    "{plain}&colors={write_colors(played.puzzle.herd, states[15].plates)}",
  )

  // The same happens in two browsers, except that one loads the address ahead of time.
  (first, twin) = (open_saved_game(id, played), open_saved_game(id, played, browser: "twin"))
  before = saved_texts(first)
  ahead = open_blank_tab()
  ahead.hide()
  ahead.visit(address)
  wait(1m)
  expect saved_texts(first) == before

  for tab in [first, twin] {
    tab.press_in(css("#plate-{played.plates.find(none) else panic("a plate is blank")}"), "g")
    tab.click("Following herd")
  }

  ahead.show()
  expect ahead.screen() == open_tab(address, browser: "twin").screen()
  expect saved_texts(first) == saved_texts(twin)
}

// The steps are on the `pressed` plates, or else on any.
fn take_turns(number: Int, first: Board, steps: [Step], pressed: [Int]?) {
  var rng = random.new(number)
  id = id_of(number)
  var boards = [first, Board(generate(id.level, number + 1))]
  var sittings = [Sitting { tab: open_saved_game(id, first) }, Sitting { tab: open_tab("/") }]
  var turn = 0
  for _ in 0..60 {
    if rng.below(4) == 0 { turn = 1 - turn }
    step = rng.choice(steps) else panic("there are steps")
    (open, other) = (sittings[turn].herd, 1 - turn)
    plate = if pressed is some(few) {
      few[rng.below(few.size)]
    } else {
      rng.below(first.plates.size)
    }

    after = take_step(edit sittings[turn], boards[open], step, plate, edit rng)
    if after != boards[open] and sittings[other].herd == open {
      sittings[other] = Sitting {
        tab: sittings[other].tab,
        herd: open,
        is_noting: sittings[other].is_noting,
      }
    }

    boards[open] = after
    for sitting in sittings { expect_sitting(sitting, id, boards[sitting.herd]) }
  }
}

// `first` is the first of the sitting's two herds.
fn expect_sitting(sitting: Sitting, first: PuzzleId, expected: Board) {
  tab = sitting.tab
  expect tab.address() == "/?level={first.level.name}&herd={first.number + sitting.herd}"
  expect shows_board(tab, expected)
  expect tab.is_visible("Every flush, just once!") == expected.is_solved()
  expect tab.count(css(".hint")) == Int(sitting.has_hint)
  expect not tab.is_visible(link_question) and not tab.is_visible(damage_warning)
  expect tab.is_disabled("Undo") == sitting.past.is_empty()
  expect tab.attribute(css(".notes"), "aria-checked") == "{sitting.is_noting}"
  expect tab.is_disabled("Redo") == sitting.future.is_empty()
}

// A real tab works on its own copy of what's saved, and hears of other tabs' writes later. Here
// each tab is in a browser of its own, and this delivers what each has written since they all had
// `before`. For any one key, the last of them wins.
fn exchange_writes(tabs: [BrowserTab], before: Map<Text, Text>) {
  var written = Map<Text, Text?>()
  for tab in tabs {
    own = saved_texts(tab)
    for key in before.keys() + own.keys() {
      if own.get(key) != before.get(key) { written[key] = own.get(key) }
    }
  }

  for tab in tabs {
    for key, text in written { tab.store(:local, key, text) }
  }
}

test "tabs that act at the same moment agree with that model, if only one of them changes each herd" {
  set_time_limit(120s)
  number = each(1..=3)
  var rng = random.new(number)

  // Two tabs play two herds each, and a third keeps opening whichever one of them is on.
  firsts = [id_of(number), id_of(number + 2 + rng.below(2))]
  var boards = firsts.map(id => [0, 1].map(step => Board(generate(id.level, id.number + step))))
  var sittings = firsts.map(id => Sitting { tab: open_blank_tab(browser: id.name()) })
  onlooker = open_blank_tab(browser: "onlooker")
  var tabs = sittings.map(sitting => sitting.tab) + [onlooker]
  for turn, id in firsts {
    sittings[turn].tab.visit("/?level={id.level.name}&herd={id.number}")
  }

  exchange_writes(tabs, Map())

  // Each browser has a host of its own, which a copied link would name.
  steps = linkless_steps + [Step.open_link, :press, :press, :color_key]

  for _ in 0..20 {
    before = saved_texts(onlooker)
    onlooker.visit(sittings[rng.below(2)].tab.address())
    for turn in 0..2 {
      step = rng.choice(steps) else panic("there are steps")
      (open, plate) = (sittings[turn].herd, rng.below(33))
      boards[turn][open] = take_step(edit sittings[turn], boards[turn][open], step, plate, edit rng)
    }

    rng.shuffle(edit tabs)
    exchange_writes(tabs, before)
    for turn, sitting in sittings {
      expect_sitting(sitting, firsts[turn], boards[turn][sitting.herd])
    }
  }

  for turn, id in firsts {
    for step, expected in boards[turn] {
      onlooker.visit("/?level={id.level.name}&herd={id.number + step}")
      expect shows_board(onlooker, expected)
    }
  }
}
