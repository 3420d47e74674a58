// The rules' functions are proved, so these take their word, and check what the page does with
// them.
import json
import test_tabs { BrowserTab, css, open_blank_tab, open_tab }
import ./helpers { careless_play }
import ./herd { Pair }
import ./runs { Color }

with test_tabs

// The helpers pick the level by the number.
fn id_of(number: Int) -> PuzzleId { PuzzleId { level: Level.all[number % 3], number } }

fn open_saved_game(id: PuzzleId, plates: [Color?]) -> BrowserTab {
  var progress = Progress { recent: [id] }
  progress.plates[id.name()] = plates
  tab = open_blank_tab()
  tab.store(:local, "progress", json.encode(progress))
  tab.visit("/")
  tab
}

// Whether the things of this kind are just those that these selectors pick, one each.
fn draws_just(tab: BrowserTab, kind: Str, selectors: [Text]) -> Bool {
  tab.count(css(kind)) == selectors.size
    and (selectors.is_empty() or tab.count(css(selectors.join(", "))) == selectors.size)
}

fn shows_board(tab: BrowserTab, shown: Board) -> Bool {
  draws_just(
    tab,
    ".plate .shape",
    List.filled_by(
      shown.plates.size,
      plate => "#plate-{plate} .shape[data-color='{shown.plates[plate].map(it => it.name) else "blank"}']",
    ),
  )
}

fn draws_pairs(tab: BrowserTab, kind: Str, pairs: [Pair]) -> Bool {
  draws_just(tab, kind, pairs.map(pair => "{kind}[data-plates='{pair.upper} {pair.lower}']"))
}

fn draws_homes(tab: BrowserTab, kind: Str, homes: [Int]) -> Bool {
  draws_just(tab, kind, homes.map(home => "{kind}[data-home='{home}']"))
}

test "at any point of a careless game, the marks, lights and checklist are the board's" {
  set_time_limit(120s)
  number = each(1..=24)
  states = careless_play(u16(number), number)
  played = states[(states.size - 1) * number / 24]
  tab = open_saved_game(id_of(number), played.plates)
  expect shows_board(tab, played)
  expect draws_homes(tab, ".repeat", played.repeated_homes())
  expect draws_pairs(tab, ".mark", played.puzzle.herd.pairs.filter(pair => pair.is_marked))
  expect draws_pairs(tab, ".broken", played.broken_pairs())

  expected = all_runs.map(run => standing_of(played, run))
  expect tab.is_visible("{expected.count(it => it.status == :placed)} of 27 placed")
  for standing in expected {
    entry = "[data-run='{standing.run.name()}']"
    expect tab.attribute(css(entry), "data-status") == standing.status.name
    expect draws_homes(tab, "{entry} .lit", standing.homes)
  }

  expect tab.texts(css(".entry .count")) == expected.map(standing => match standing.status {
    :unused | :stranded => "{standing.homes.size}"
    :placed => "✓"
    :repeated => "×{standing.homes.size}"
  })
}
