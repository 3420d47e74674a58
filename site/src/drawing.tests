// Reads the whole page back over drawn games. The rules' functions are proved, so these take their
// word, and check that the page draws what they say.
import test_tabs { BrowserTab, css }
import ./board { Board }
import ./helpers { careless_play, id_of, with_notes_all_over }
import ./herd { Pair }
import ./page_helpers { draws_just, entry, homes_with, open_saved_game, shows_board }
import ./runs { all_runs }
import ./standings { standing_of }

with test_tabs

fn draws_pairs(tab: BrowserTab, kind: Str, pairs: [Pair]) -> Bool {
  draws_just(tab, kind, pairs.map(pair => "{kind}[data-plates='{pair.upper} {pair.lower}']"))
}

fn expect_checklist(tab: BrowserTab, played: Board) {
  expected = all_runs.map(run => standing_of(played, run))
  expect tab.is_visible("{expected.count(it => it.status == :placed)} of 27 placed")
  for standing in expected {
    run = standing.run.name()
    expect tab.attribute(css(entry(run)), "data-status") == standing.status.name
    expect homes_with(tab, "{entry(run)} .lit") == standing.homes
  }

  expect tab.texts(css(".entry .count")) == expected.map(standing => match standing.status {
    :unused | :stranded | :crossed_out => "{standing.homes.size}"
    :placed => "✓"
    :repeated => "×{standing.homes.size}"
  })
}

test "at any point of a careless game, the marks, lights and checklist are the board's" {
  set_time_limit(120s)
  number = each(1..=24)
  states = careless_play(u16(number), number)
  played = states[(states.size - 1) * number / 24]
  tab = open_saved_game(id_of(number), played)
  expect shows_board(tab, played)
  expect homes_with(tab, ".repeat") == played.repeated_homes()
  expect draws_pairs(tab, ".mark", played.puzzle.herd.pairs.filter(pair => pair.is_marked))
  expect draws_pairs(tab, ".broken", played.broken_pairs())

  expect_checklist(tab, played)
}

test "with notes all over a careless game, the lights are as ever, and the tags and checklist are the board's" {
  set_time_limit(120s)
  number = each(1..=6)
  states = careless_play(u16(number), number)
  plain = states[(states.size - 1) * number / 12]
  played = with_notes_all_over(plain, number)
  tab = open_saved_game(id_of(number), played)
  expect shows_board(tab, played) and not played.notes.is_empty()
  expect homes_with(tab, ".repeat") == plain.repeated_homes()
  expect draws_pairs(tab, ".broken", plain.broken_pairs())
  expect_checklist(tab, played)
  for run in all_runs {
    tab.click(css(entry(run.name())))
    tags = standing_of(played, run).tags
    expect homes_with(tab, ".tag") == tags
    expect homes_with(tab, ".tag:has(.cross)")
      == tags.filter(home => played.notes.has(:place_run(home, run)))
  }
}
