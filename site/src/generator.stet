// Makes up puzzles. Nothing here has to be trusted, since `Puzzle.of` has the last word.
import random { Rng }
import ./deductions { deduce_all }
import ./herd { Herd }
import ./levels { Level }
import ./puzzles { Puzzle, takes_at_most }
import ./runs { Color, Run }

// The same level and number always give the same puzzle, which links and saved games rely on.
pub fn generate(level: Level, number: Int) -> Puzzle {
  claim takes_at_most(result, match level {
    :easy => 2
    :medium => 4
    :hard => 7
  })

  var rng = random.stream(number, Int(level))
  var drafts = List<Puzzle>()
  for _ in 0..level.drafts { drafts.push(draft(level, edit rng)) }

  drafts.min_by(puzzle => (is_easy(puzzle), puzzle.given_count())) else panic("there's no draft")
}

fn is_easy(puzzle: Puzzle) -> Bool {
  Puzzle.of(puzzle.herd, puzzle.givens, Level.easy.max_difficulty) is not none
}

fn draft(level: Level, edit rng: Rng) -> Puzzle {
  claim takes_at_most(result, max(2, level.max_difficulty))

  var herd = Herd(level.animals())
  colors = random_coloring(herd, edit rng)
  herd.mark_matches(colors)

  var order = List.filled_by(colors.size, plate => plate)
  rng.shuffle(edit order)
  var givens = first_givens(herd, colors, order, level.max_difficulty)
  loop {
    if Puzzle.of(herd, givens, level.max_difficulty) is some(puzzle) {
      return without_spare_givens(puzzle, order, level.max_difficulty)
    }

    // Coloring a plate can make another step harder, so on rare occasions givens that were enough
    // one by one aren't enough together.
    plate = order.first_where(it => givens[it] is none) else panic("the coloring breaks a rule")
    givens[plate] = colors[plate]
  }
}

// A try is so quick that starting over at a dead end is simpler than backing out of it.
fn random_coloring(herd: Herd, edit rng: Rng) -> List<Color> {
  loop {
    if try_coloring(herd, edit rng) is some(colors) { return colors }
  }
}

// Goes from head to tail, giving each plate any color that doesn't repeat a run.
fn try_coloring(herd: Herd, edit rng: Rng) -> List<Color>? {
  var colors = List<Color>(), used = List<Run>()
  for plate in 0..herd.plate_count() {
    if not herd.homes.has(plate - 2) {
      colors.push(try rng.choice(Color.all))
      continue
    }

    endings =
      Color.all.map(third => Run { first: colors[plate - 2], second: colors[plate - 1], third })
    run = try rng.choice(endings.filter(ending => not used.has(ending)))
    used.push(run)
    colors.push(run.third)
  }

  colors
}

// Gives each plate in turn, unless it already follows from those before it.
fn first_givens(herd: Herd, colors: [Color], order: [Int], max_difficulty: Int) -> List<Color?> {
  var givens: List<Color?> = List.filled(colors.size, none)
  var known = copy givens
  for plate in order {
    if known[plate] is not none { continue }
    givens[plate] = colors[plate]
    known[plate] = colors[plate]
    known = deduce_all(herd, known, max_difficulty)
  }

  givens
}

// An early given often follows from the later ones.
fn without_spare_givens(take puzzle: Puzzle, order: [Int], max_difficulty: Int) -> Puzzle {
  claim if takes_at_most(puzzle, max(2, max_difficulty)) {
    takes_at_most(result, max(2, max_difficulty))
  }

  var leanest = puzzle
  for plate in order {
    if leanest.givens[plate] is none { continue }
    var fewer = copy leanest.givens
    fewer[plate] = none
    if Puzzle.of(leanest.herd, fewer, max_difficulty) is some(leaner) { leanest = leaner }
  }

  leanest
}
