import test_tabs
import test_tabs { css, open_tab }
import ./fixtures {
  damage_warning, first_givens, first_herd, hard_herd, hard_link_plates, older_save, with_a_red,
}
import ./helpers { careless_play, id_of, spoil, with_notes_all_over }
import ./page_helpers { open_older_save, open_saved_game, shows_begun, shows_board, shows_plates }

const saved_herds: List<PuzzleId> = [PuzzleId {}, PuzzleId { level: :hard, number: 6 }]

fn whole() -> Progress {
  json.try_decode<Progress>(older_save) else panic("it's whole")
}

test "a whole save is read as it is, however it's spaced, and salvaging it loses nothing" {
  text = each(older_save, json.pretty(older_save))
  expect OlderSave.from_text(text) == OlderSave { progress: whole() }
  expect salvage(text) == whole()
}

test "any progress that the older page could have written is read back as whole" (
  recent: List<PuzzleId>,
  games: List<(PuzzleId, List<Color?>, Set<Move>)>,
) {
  var progress = Progress { recent }
  for (id, plates, notes) in games {
    progress.plates[id.name()] = plates
    progress.notes[id.name()] = notes
  }

  expect OlderSave.from_text(json.encode(progress)) == OlderSave { progress }
}

test "a slip anywhere in a save is noticed, and changes one herd or the places at most" {
  for at in 0..older_save.size {
    for way in 0..3 {
      read = OlderSave.from_text(spoil(older_save, at, way))
      changed = saved_herds.count(id => read.progress.game(id) != whole().game(id))
      expect changed + Int(read.progress.recent != whole().recent) <= 1

      // An extra blank plate only shows once the game is compared with its puzzle.
      expect read.is_damaged
        or read.progress.plates.any((name, it) => it.size > whole().plates[name].size)
    }
  }
}

test "a save that's cut short anywhere is noticed, and keeps each list that ends before the cut" {
  for size in 0..older_save.size {
    text = older_save[..size]
    read = OlderSave.from_text(text)
    expect read.is_damaged
    for name, plates in whole().plates {
      expect read.progress.plates.get(name)
        == if text.contains(json.encode(plates)) { plates } else { none }
    }
  }
}

test "a drawn game opens from an older save just as it does from today's" with test_tabs {
  number = each(1..=6)
  states = careless_play(u16(number), number)
  (id, played) = (id_of(number), with_notes_all_over(states[states.size * number / 8], number))
  var progress = Progress { recent: [id] }
  progress.plates[id.name()] = played.plates
  progress.notes[id.name()] = played.notes
  tab = open_older_save(json.encode(progress))
  expect shows_board(tab, played)
  expect tab.screen() == open_saved_game(id, played, browser: "today").screen()
}

test "an older save opens with its colors, notes and places" with test_tabs {
  tab = open_older_save(older_save)
  expect tab.address() == first_herd and shows_begun(tab) and tab.count(css(".toast")) == 0
  tab.click("Hard")
  expect tab.address() == hard_herd and shows_plates(tab, hard_link_plates)
  expect tab.count(css(".toast")) == 0
}

test "a game that was saved before there were notes opens with its colors, and no notes"
    with test_tabs {
  // This is just what the page wrote then.
  saved = `{"recent":[{"level":"easy","number":1}],"plates":{"easy-1":["blue","blue","red",null,`
    + `null,"gold",null,null,null,null,"red","red",null,"red",null,null,null,null,"blue",null,null,`
    + `null,null,null,"blue",null,null,"red",null,null,null,"gold",null,null,"blue",null,null]}}`
  tab = open_older_save(saved)
  expect shows_plates(tab, with_a_red) and tab.count(css(".note")) == 0
  expect not tab.is_visible(damage_warning)
}

test "starting over outlasts an older save, whose other herds stay as they were" with test_tabs {
  tab = open_older_save(older_save)
  tab.click("Start over")
  tab.reload()
  expect shows_plates(tab, first_givens) and tab.is_disabled("Start over")
  tab.click("Hard")
  expect shows_plates(tab, hard_link_plates)
}

test "what a tab of the older page saves reaches a herd that this one hasn't changed"
    with test_tabs {
  tab = open_tab("/")
  tab.store(:local, "progress", older_save)
  expect shows_begun(tab)
}
