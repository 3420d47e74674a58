// What makes a coloring right. Here and elsewhere, `plates` has the color of each plate in the
// herd, or none for one that's still blank.
import ./herd { Herd, Pair, is_ascending }
import ./runs { Color, Run, all_runs }

// The whole puzzle, as the claims see it. Every plate has a color, each run appears in one home and
// no more, and plates that stand side by side match just where they're marked.
pub spec fn is_solution(herd: Herd, plates: [Color?]) -> Bool {
  plates.size == herd.spots.size
    and (every color in plates { color is not none })
    and (every run: Run {
      any home in herd.homes { holds(plates, home, run) }
    })
    and (every home in herd.homes { not is_repeat(herd, plates, home) })
    and (every pair in herd.pairs { pair.is_marked == (plates[pair.upper] == plates[pair.lower]) })
}

pub spec fn holds(plates: [Color?], home: Int, run: Run) -> Bool {
  0 <= home
    and home + 2 < plates.size
    and plates[home] == some(run.first)
    and plates[home + 1] == some(run.second)
    and plates[home + 2] == some(run.third)
}

pub spec fn is_repeat(herd: Herd, plates: [Color?], home: Int) -> Bool {
  any run: Run {
    holds(plates, home, run)
      and any other in herd.homes { other != home and holds(plates, other, run) }
  }
}

// Both plates have a color, and they differ across a mark or match without one.
pub spec fn is_broken(pair: Pair, plates: [Color?]) -> Bool {
  0 <= pair.upper < plates.size
    and 0 <= pair.lower < plates.size
    and plates[pair.upper] is not none
    and plates[pair.lower] is not none
    and if pair.is_marked {
      plates[pair.upper] != plates[pair.lower]
    } else {
      plates[pair.upper] == plates[pair.lower]
    }
}

pub fn check_broken(pair: Pair, plates: [Color?]) -> Bool {
  claim result == is_broken(pair, plates)

  upper = plates[pair.upper] else return false
  lower = plates[pair.lower] else return false
  pair.is_marked != (upper == lower)
}

// Nothing lights up: no run is repeated, and no pair goes against its mark or its lack of one.
pub spec fn is_calm(herd: Herd, plates: [Color?]) -> Bool {
  (every home in herd.homes { not is_repeat(herd, plates, home) })
    and every pair in herd.pairs { not is_broken(pair, plates) }
}

// This is none until all three plates have a color.
pub fn run_at(plates: [Color?], home: Int) -> Run? {
  require 0 <= home < plates.size - 2
  claim every run: Run { (result == some(run)) == holds(plates, home, run) }

  Run { first: try plates[home], second: try plates[home + 1], third: try plates[home + 2] }
}

// This is quicker than comparing with `run_at`, and making a puzzle asks it very often.
fn is_run_at(plates: [Color?], home: Int, run: Run) -> Bool {
  plates[home] == run.first and plates[home + 1] == run.second and plates[home + 2] == run.third
}

// Where a run appears now.
pub fn homes_of(herd: Herd, plates: [Color?], run: Run) -> List<Int> {
  require plates.size == herd.spots.size
  claim every home: Int {
    result.has(home) == (herd.homes.has(home) and holds(plates, home, run))
  }

  claim is_ascending(result)

  herd.homes.filter(home => is_run_at(plates, home, run))
}

pub fn is_used(herd: Herd, plates: [Color?], run: Run) -> Bool {
  require plates.size == herd.spots.size
  claim result == any home in herd.homes { holds(plates, home, run) }

  herd.homes.any(home => is_run_at(plates, home, run))
}

// Another home that has the same run as this one.
pub fn twin_of(herd: Herd, plates: [Color?], home: Int) -> Int? {
  require plates.size == herd.spots.size and 0 <= home < plates.size - 2
  claim (result is not none) == is_repeat(herd, plates, home)
  claim if result is some(twin) {
    twin != home and herd.homes.has(twin) and plates[twin..twin + 3] == plates[home..home + 3]
  }

  run = try run_at(plates, home)
  herd.homes.first_where(other => other != home and is_run_at(plates, other, run))
}

// The homes that light up, which are all the places where a repeated run appears.
pub fn repeated_homes(herd: Herd, plates: [Color?]) -> List<Int> {
  require plates.size == herd.spots.size
  claim every home: Int {
    result.has(home) == (herd.homes.has(home) and is_repeat(herd, plates, home))
  }

  herd.homes.filter(home => twin_of(herd, plates, home) is not none)
}

pub fn is_solved(herd: Herd, plates: [Color?]) -> Bool {
  require plates.size == herd.spots.size
  claim result == is_solution(herd, plates)

  plates.all(color => color is not none)
    and all_runs.all(run => is_used(herd, plates, run))
    and repeated_homes(herd, plates).is_empty()
    and not herd.pairs.any(pair => check_broken(pair, plates))
}
