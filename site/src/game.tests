// The rules' functions are proved, so these take their word, and check what the page does with
// them.
import json
import random { Rng }
import test_tabs { BrowserTab, css, open_blank_tab, open_tab }
import ./helpers { careless_play, states_of_play }
import ./herd { Pair }
import ./page_helpers { press_plate }
import ./runs { Color }

with test_tabs

// The helpers pick the level by the number.
fn id_of(number: Int) -> PuzzleId { PuzzleId { level: Level.all[number % 3], number } }

fn open_saved_game(id: PuzzleId, plates: [Color?]) -> BrowserTab {
  var progress = Progress { recent: [id] }
  progress.plates[id.name()] = plates
  tab = open_blank_tab()
  tab.store(:local, "progress", json.encode(progress))
  tab.visit("/")
  tab
}

// Whether the things of this kind are just those that these selectors pick, one each.
fn draws_just(tab: BrowserTab, kind: Str, selectors: [Text]) -> Bool {
  tab.count(css(kind)) == selectors.size
    and (selectors.is_empty() or tab.count(css(selectors.join(", "))) == selectors.size)
}

fn shows_board(tab: BrowserTab, shown: Board) -> Bool {
  draws_just(
    tab,
    ".plate .shape",
    List.filled_by(
      shown.plates.size,
      plate => "#plate-{plate} .shape[data-color='{shown.plates[plate].map(it => it.name) else "blank"}']",
    ),
  )
}

fn draws_pairs(tab: BrowserTab, kind: Str, pairs: [Pair]) -> Bool {
  draws_just(tab, kind, pairs.map(pair => "{kind}[data-plates='{pair.upper} {pair.lower}']"))
}

fn draws_homes(tab: BrowserTab, kind: Str, homes: [Int]) -> Bool {
  draws_just(tab, kind, homes.map(home => "{kind}[data-home='{home}']"))
}

test "at any point of a careless game, the marks, lights and checklist are the board's" {
  set_time_limit(120s)
  number = each(1..=24)
  states = careless_play(u16(number), number)
  played = states[(states.size - 1) * number / 24]
  tab = open_saved_game(id_of(number), played.plates)
  expect shows_board(tab, played)
  expect draws_homes(tab, ".repeat", played.repeated_homes())
  expect draws_pairs(tab, ".mark", played.puzzle.herd.pairs.filter(pair => pair.is_marked))
  expect draws_pairs(tab, ".broken", played.broken_pairs())

  expected = all_runs.map(run => standing_of(played, run))
  expect tab.is_visible("{expected.count(it => it.status == :placed)} of 27 placed")
  for standing in expected {
    entry = "[data-run='{standing.run.name()}']"
    expect tab.attribute(css(entry), "data-status") == standing.status.name
    expect draws_homes(tab, "{entry} .lit", standing.homes)
  }

  expect tab.texts(css(".entry .count")) == expected.map(standing => match standing.status {
    :unused | :stranded | :crossed_out => "{standing.homes.size}"
    :placed => "✓"
    :repeated => "×{standing.homes.size}"
  })
}

type Step =
  | press
  | erase
  | place_run
  | ask
  | follow
  | undo
  | redo
  | start_over
  | other_herd
  | reload

// What one tab keeps to itself. `herd` is 0 or 1, since the tabs move between two herds.
data Sitting {
  tab: BrowserTab,
  herd: Int = 0,
  past: List<Board> = [],
  future: List<Board> = [],
  has_hint: Bool = false,
}

// Takes a step on the page and in the model, and returns the board that the herd should now have.
fn take_step(edit sitting: Sitting, before: Board, step: Step, edit rng: Rng) -> Board {
  tab = copy sitting.tab
  plate = rng.below(before.plates.size)
  var after = copy before
  match step {
    :press => {
      press_plate(tab, plate)
      cycle: List<Color?> = [none, :red, :gold, :blue]
      turn = cycle.find(before.plates[plate]) else panic("the cycle has every color")
      if not before.is_solved() { after.paint(plate, cycle[(turn + 1) % 4]) }
    }
    :erase => {
      tab.press_in(css("#plate-{plate}"), "backspace")
      if not before.is_solved() { after.paint(plate, none) }
    }
    :place_run => {
      entries = all_runs.map(run => standing_of(before, run))
      chosen = rng.choice(entries.filter(it => it.status == :unused)) else return before
      home = chosen.homes[rng.below(chosen.homes.size)]
      tab.press_in(css("[data-run='{chosen.run.name()}']"), "enter")
      tab.click(css("#offer-{home}"))
      after.make(:place_run(home, chosen.run))
    }
    :ask => {
      tab.press_in(css("#plate-0"), "h")
      sitting.has_hint = not before.is_solved()
    }
    :follow => {
      tab.press_in(css("#plate-0"), "f")
      if sitting.has_hint {
        follow(edit after, hint_for(before) else panic("it isn't solved"))
      }
    }
    :start_over => {
      if before.plates != before.puzzle.givens { tab.click("Start over") }
      after = Board(before.puzzle)
    }
    :undo => {
      tab.press_in(css("#plate-0"), "ctrl+z")
      after = sitting.past.pop() else return before
      sitting.future.push(before)
    }
    :redo => {
      tab.press_in(css("#plate-0"), "ctrl+shift+z")
      after = sitting.future.pop() else return before
      sitting.past.push(before)
    }
    :other_herd => {
      tab.click(if sitting.herd == 0 { "Following herd" } else { "Previous herd" })
      sitting = Sitting { tab, herd: 1 - sitting.herd }
    }
    :reload => {
      tab.reload()
      sitting = Sitting { tab, herd: sitting.herd }
    }
  }

  if after == before { return before }
  sitting.has_hint = false
  if step is not :undo | :redo {
    sitting.past.push(before)
    sitting.future.clear()
  }

  after
}

// Leaving a herd forgets its history, so those steps are drawn less often.
const common_steps: List<Step> = [:press, :place_run, :ask, :ask, :follow, :follow, :undo, :redo]

test "two tabs that take turns agree with a plain model of saving, undo and hints" {
  set_time_limit(120s)
  number = each(1..=6)
  var rng = random.new(number)

  // The first herd is one plate from solved, so that games reach the end too.
  id = id_of(number)
  var boards = [
    states_of_play(u16(number), number).last() else panic("some plate is blank"),
    Board(generate(id.level, number + 1)),
  ]
  var sittings = [
    Sitting { tab: open_saved_game(id, boards[0].plates) },
    Sitting { tab: open_tab("/") },
  ]
  var turn = 0
  for _ in 0..60 {
    if rng.below(4) == 0 { turn = 1 - turn }
    step = rng.choice(Step.all + common_steps) else panic("there are steps")
    (open, other) = (sittings[turn].herd, 1 - turn)
    after = take_step(edit sittings[turn], boards[open], step, edit rng)
    if after != boards[open] and sittings[other].herd == open {
      sittings[other] = Sitting { tab: sittings[other].tab, herd: open }
    }

    boards[open] = after
    for sitting in sittings {
      (tab, expected) = (sitting.tab, boards[sitting.herd])
      expect tab.address() == "/?level={id.level.name}&herd={number + sitting.herd}"
      expect shows_board(tab, expected)
      expect tab.is_visible("Every flush, just once!") == expected.is_solved()
      expect tab.count(css(".hint")) == Int(sitting.has_hint)
      expect tab.is_disabled("Undo") == sitting.past.is_empty()
      expect tab.is_disabled("Redo") == sitting.future.is_empty()
    }
  }
}
