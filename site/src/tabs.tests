// Plays drawn steps in several tabs, and compares each tab with tab_model.tests after every one.
import random
import test_tabs { BrowserTab, open_blank_tab, open_tab }
import ./board { Board }
import ./generator { generate }
import ./helpers { careless_play, id_of, states_of_play }
import ./page_helpers { open_saved_game, saved_texts, shows_board }
import ./tab_model { Sitting, Step, expect_sitting }

with test_tabs

// Links are mixed in by a test of their own.
const linkless_steps = Step.all.filter(step => step is not :copy_link | :open_link)

// Leaving a herd forgets its history, so those steps are drawn less often.
const common_steps: List<Step> = [:press, :place_run, :ask, :ask, :follow, :follow, :undo, :redo]

// The steps are on the `pressed` plates, or else on any.
fn take_turns(number: Int, first: Board, steps: [Step], pressed: [Int]?) {
  var rng = random.new(number)
  id = id_of(number)
  var boards = [first, Board(generate(id.level, number + 1))]
  var sittings = [Sitting { tab: open_saved_game(id, first) }, Sitting { tab: open_tab("/") }]
  var turn = 0
  for _ in 0..60 {
    if rng.below(4) == 0 { turn = 1 - turn }
    step = rng.choice(steps) else panic("there are steps")
    (open, other) = (sittings[turn].herd, 1 - turn)
    plate = if pressed is some(few) {
      few[rng.below(few.size)]
    } else {
      rng.below(first.plates.size)
    }

    after = sittings[turn].take_step(boards[open], step, plate, edit rng)
    if after != boards[open] and sittings[other].herd == open { sittings[other].begin_again(open) }
    boards[open] = after
    for sitting in sittings { expect_sitting(sitting, id, boards[sitting.herd]) }
  }
}

test "two tabs that take turns agree with a plain model of saving, undo and hints" {
  set_time_limit(120s)
  number = each(1..=6)

  // The first herd is one plate from solved, so that games reach the end too.
  first = states_of_play(u16(number), number).last() else panic("some plate is blank")
  take_turns(
    number,
    first,
    linkless_steps.filter(step => step is not :flip_notes | :color_key | :ask_and_follow)
      + common_steps,
    none,
  )
}

// With a few blank plates, and presses on just two of them, notes pile up, sleep and wake.
test "two tabs that take turns agree with that model when they make notes too" {
  set_time_limit(120s)
  number = each(1..=6)
  states = states_of_play(u16(number), number)
  first = states[states.size - 4]
  blanks = List.filled_by(first.plates.size, plate => plate).filter(it => first.plates[it] is none)
  noting: List<Step> = [
    :flip_notes, :flip_notes, :press, :color_key, :color_key, :color_key, :color_key, :erase,
    :place_run, :ask_and_follow,
  ]
  take_turns(number, first, linkless_steps + common_steps + noting, blanks[..2])
}

test "two tabs that take turns agree with that model when they copy and open links too" {
  set_time_limit(120s)
  number = each(1..=3)
  first = careless_play(u16(number), number)[10]
  linking: List<Step> = [:copy_link, :copy_link, :open_link, :open_link, :flip_notes, :color_key]
  take_turns(number, first, Step.all + common_steps + linking, none)
}

// A real tab works on its own copy of what's saved, and hears of other tabs' writes later. Here
// each tab is in a browser of its own, and this delivers what each has written since they all had
// `before`. For any one key, the last of them wins.
fn exchange_writes(tabs: [BrowserTab], before: Map<Text, Text>) {
  var written = Map<Text, Text?>()
  for tab in tabs {
    own = saved_texts(tab)
    for key in before.keys() + own.keys() {
      if own.get(key) != before.get(key) { written[key] = own.get(key) }
    }
  }

  for tab in tabs {
    for key, text in written { tab.store(:local, key, text) }
  }
}

test "tabs that act at the same moment agree with that model, if only one of them changes each herd" {
  set_time_limit(120s)
  number = each(1..=3)
  var rng = random.new(number)

  // Two tabs play two herds each, and a third keeps opening whichever one of them is on.
  firsts = [id_of(number), id_of(number + 2 + rng.below(2))]
  var boards = firsts.map(id => [0, 1].map(step => Board(generate(id.level, id.number + step))))
  var sittings = firsts.map(id => Sitting { tab: open_blank_tab(browser: id.name()) })
  onlooker = open_blank_tab(browser: "onlooker")
  var tabs = sittings.map(sitting => sitting.tab) + [onlooker]
  for turn, id in firsts {
    sittings[turn].tab.visit("/?level={id.level.name}&herd={id.number}")
  }

  exchange_writes(tabs, Map())

  // Each browser has a host of its own, which a copied link would name.
  steps = linkless_steps + [Step.open_link, :press, :press, :color_key]

  for _ in 0..20 {
    before = saved_texts(onlooker)
    onlooker.visit(sittings[rng.below(2)].tab.address())
    for turn in 0..2 {
      step = rng.choice(steps) else panic("there are steps")
      (open, plate) = (sittings[turn].herd, rng.below(33))
      boards[turn][open] = sittings[turn].take_step(boards[turn][open], step, plate, edit rng)
    }

    rng.shuffle(edit tabs)
    exchange_writes(tabs, before)
    for turn, sitting in sittings {
      expect_sitting(sitting, firsts[turn], boards[turn][sitting.herd])
    }
  }

  for turn, id in firsts {
    for step, expected in boards[turn] {
      onlooker.visit("/?level={id.level.name}&herd={id.number + step}")
      expect shows_board(onlooker, expected)
    }
  }
}
