// What a player might color next, and what would stand in the way.
import json { Json }
import ./herd { Herd, Pair, is_ascending }
import ./rules {
  check_broken, homes_of, is_broken, is_calm, is_repeat, is_solution, run_at, twin_of,
}
import ./runs { Color, Run, all_runs }

part proofs/moves

pub type Move = color_plate(plate: Int, color: Color) | place_run(home: Int, run: Run)
Move is Json

// An obstacle holds just what a hint's sentence names, so one sentence serves for equal obstacles.
pub type Obstacle =
  | other_color  // One of the move's plates already has another color.
  | breaks(pair: Pair)
  | repeats(run: Run)  // It would make this run appear twice.

// Whether `solution` solves the herd without changing any plate that has a color so far.
pub spec fn completes(herd: Herd, plates: [Color?], solution: [Color?]) -> Bool {
  is_solution(herd, solution) and keeps(plates, solution)
}

// Every plate that had a color before has the same one after.
pub spec fn keeps(before: [Color?], after: [Color?]) -> Bool {
  before.size == after.size
    and every plate in 0..before.size { before[plate] is none or before[plate] == after[plate] }
}

pub fn check_keeps(before: [Color?], after: [Color?]) -> Bool {
  claim result == keeps(before, after)

  if after.size != before.size { return false }
  for plate, color in before {
    if color is not none and color != after[plate] { return false }
  }

  true
}

// Whether the plates already have the colors that the move would give them.
pub spec fn is_made(move: Move, plates: [Color?]) -> Bool {
  match move {
    :color_plate(plate, color) => 0 <= plate < plates.size and plates[plate] == some(color)
    :place_run(home, run) => rules.holds(plates, home, run)
  }
}

// The plates as they'd be if the move's blank ones were colored in.
pub spec fn after_move(move: Move, plates: [Color?]) -> [Color?] {
  claim result.size == plates.size
  claim every plate in 0..plates.size {
    result[plate] == if plates[plate] is none { wanted_by(move, plate) } else { plates[plate] }
  }

  range_list(0, plates.size)
    .map(plate => if plates[plate] is none { wanted_by(move, plate) } else { plates[plate] })
}

spec fn wanted_by(move: Move, plate: Int) -> Color? {
  match move {
    :color_plate(own, color) => if plate == own { some(color) } else { none }
    :place_run(home, run) => if home <= plate < home + 3 {
      some([run.first, run.second, run.third][plate - home])
    } else {
      none
    }
  }
}

// Coloring the move in would recolor no plate, break no pair that was whole, and finish no run
// that also appears somewhere else.
pub spec fn is_allowed(herd: Herd, plates: [Color?], move: Move) -> Bool {
  opaque
  after = after_move(move, plates)
  is_made(move, after)
    and (every pair in herd.pairs {
      if is_broken(pair, after) { is_broken(pair, plates) }
    })
    and every home in herd.homes {
      if is_repeat(herd, after, home) { is_full(plates, home) }
    }
}

spec fn is_full(plates: [Color?], home: Int) -> Bool {
  plates[home] is not none and plates[home + 1] is not none and plates[home + 2] is not none
}

// Whether the sentence that names this obstacle is true of the move.
pub spec fn rules_out(herd: Herd, plates: [Color?], obstacle: Obstacle, move: Move) -> Bool {
  after = after_move(move, plates)
  if not is_made(move, after) { return obstacle is :other_color }
  match obstacle {
    :other_color => false
    :breaks(pair) => herd.pairs.has(pair) and is_broken(pair, after) and not is_broken(pair, plates)
    :repeats(run) => is_newly_repeated(herd, plates, after, run)
  }
}

// The first mark that the move would go against.
pub spec fn first_mark_against(herd: Herd, plates: [Color?], move: Move) -> Pair? {
  herd.pairs.first_where(pair => pair.is_marked and rules_out(herd, plates, :breaks(pair), move))
}

spec fn is_newly_repeated(herd: Herd, before: [Color?], after: [Color?], run: Run) -> Bool {
  opaque
  any home in herd.homes {
    rules.holds(after, home, run)
      and not rules.holds(before, home, run)
      and is_repeat(herd, after, home)
  }
}

// The run is at `twin`, and has newly appeared in some other home.
spec fn is_other_copy(herd: Herd, before: [Color?], after: [Color?], run: Run, twin: Int) -> Bool {
  herd.homes.has(twin) and rules.holds(after, twin, run) and any home in herd.homes {
    home != twin and rules.holds(after, home, run) and not rules.holds(before, home, run)
  }
}

pub fn Move.is_within(self, plate_count: Size) -> Bool {
  match self {
    :color_plate(plate, _) => 0 <= plate < plate_count
    :place_run(home, _) => 0 <= home < plate_count - 2
  }
}

// The color that this move gives to a plate, if it's one of the move's.
pub fn Move.color_for(self, plate: Int) -> Color? {
  claim result == wanted_by(self, plate)

  match self {
    :color_plate(own, color) if plate == own => color
    :place_run(home, run) if plate == home => run.first
    :place_run(home, run) if plate == home + 1 => run.second
    :place_run(home, run) if plate == home + 2 => run.third
    else => none
  }
}

pub fn Move.is_made_on(self, plates: [Color?]) -> Bool {
  require @is_within(plates.size)
  claim result == is_made(self, plates)

  match self {
    :color_plate(plate, color) => plates[plate] == color
    :place_run(home, run) => run_at(plates, home) == run
  }
}

// Colors the move's blank plates. A plate that has a color keeps it.
pub fn Move.applied_to(self, plates: [Color?]) -> List<Color?> {
  claim result == after_move(self, plates)

  List.filled_by(plates.size, plate => if plates[plate] is none {
    @color_for(plate)
  } else {
    plates[plate]
  })
}

fn Move.needs_other_color(self, plates: [Color?]) -> Bool {
  match self {
    :color_plate(plate, color) => has_other_color(plates[plate], color)
    :place_run(home, run) => has_other_color(plates[home], run.first)
      or has_other_color(plates[home + 1], run.second)
      or has_other_color(plates[home + 2], run.third)
  }
}

fn has_other_color(plate: Color?, color: Color) -> Bool { plate is not none and plate != color }

// Finds a rule that the move itself would break. What's wrong already isn't held against it.
pub fn obstacle_to(herd: Herd, plates: [Color?], move: Move) -> Obstacle? {
  require plates.size == herd.spots.size and move.is_within(plates.size)
  claim (result is none) == is_allowed(herd, plates, move)
  claim if result is some(obstacle) { rules_out(herd, plates, obstacle, move) }
  claim if first_mark_against(herd, plates, move) is some(pair) { result == :breaks(pair) }

  // A move that leads to a solution is never ruled out.
  claim every solution: List<Color?> {
    if completes(herd, plates, solution) and is_made(move, solution) { result is none }
  }

  if move.needs_other_color(plates) { return :other_color }
  after = move.applied_to(plates)

  // A mark is preferred, since one mark rules out two colors and so makes for a shorter hint.
  broken = newly_broken_pairs(herd, plates, after)
  if broken.max_by(pair => pair.is_marked) is some(pair) { return :breaks(pair) }
  new_repeat(herd, plates, after)
}

// Finds all the rules that the move would break, where `obstacle_to` stops at one.
pub fn all_obstacles_to(herd: Herd, plates: [Color?], move: Move) -> List<Obstacle> {
  require plates.size == herd.spots.size and move.is_within(plates.size)
  claim every obstacle: Obstacle {
    result.has(obstacle) == rules_out(herd, plates, obstacle, move)
  }

  claim result.is_empty() == is_allowed(herd, plates, move)

  if move.needs_other_color(plates) { return [:other_color] }
  after = move.applied_to(plates)
  prove is_made(move, after) and keeps(plates, after)
  repeated = all_runs.filter(run => new_twin(herd, plates, after, run) is not none)
  prove every run: Run {
    repeated.has(run) == is_newly_repeated(herd, plates, after, run)
  } by {
    // The claim is proved without this, but only by a long search.
    prove all_runs.has(run)
    prove repeated.has(run) == (new_twin(herd, plates, after, run) is not none)
  }

  breaks = newly_broken_pairs(herd, plates, after).map(pair => Obstacle.breaks(pair))
  repeats = repeated.map(run => Obstacle.repeats(run))
  prove every pair: Pair {
    breaks.has(:breaks(pair)) == rules_out(herd, plates, :breaks(pair), move)
  }

  prove every run: Run { repeats.has(:repeats(run)) == repeated.has(run) }
  prove every obstacle: Obstacle {
    if rules_out(herd, plates, obstacle, move) { breaks.has(obstacle) or repeats.has(obstacle) }
  } by {
    if obstacle is :breaks(pair) { prove breaks.has(:breaks(pair)) }
    if obstacle is :repeats(run) { prove repeated.has(run) }
  }

  proof allowed_unless_ruled_out(herd, plates, move)
  prove if (breaks + repeats).first() is some(obstacle) { rules_out(herd, plates, obstacle, move) }
  breaks + repeats
}

pub fn Obstacle.is_mark(self) -> Bool { self is :breaks(pair) and pair.is_marked }

// If this obstacle is a run that the move would repeat, finds the home of its other copy.
pub fn Obstacle.twin(self, herd: Herd, plates: [Color?], move: Move) -> Int? {
  claim (result is not none)
    == (self is :repeats(run) and is_newly_repeated(herd, plates, after_move(move, plates), run))
  claim if result is some(twin) and self is :repeats(run) {
    is_other_copy(herd, plates, after_move(move, plates), run, twin)
  }

  :repeats(run) = self else return none
  new_twin(herd, plates, move.applied_to(plates), run)
}

fn newly_broken_pairs(herd: Herd, before: [Color?], after: [Color?]) -> List<Pair> {
  claim every pair: Pair {
    result.has(pair)
      == (herd.pairs.has(pair) and is_broken(pair, after) and not is_broken(pair, before))
  }

  herd.pairs.filter(pair => check_broken(pair, after) and not check_broken(pair, before))
}

fn new_repeat(herd: Herd, before: [Color?], after: [Color?]) -> Obstacle? {
  require before.size == after.size == herd.spots.size
  claim (result is none) == every home in herd.homes {
    if is_repeat(herd, after, home) { is_full(before, home) }
  }

  claim if result is some(obstacle) {
    obstacle is :repeats(run) and is_newly_repeated(herd, before, after, run)
  }

  for home in herd.homes {
    if run_at(before, home) is not none { continue }
    run = run_at(after, home) else continue
    if twin_of(herd, after, home) is not none { return :repeats(run) }
  }

  none
}

// If the run has newly appeared somewhere, this is another home that has it too.
fn new_twin(herd: Herd, before: [Color?], after: [Color?], run: Run) -> Int? {
  require before.size == after.size == herd.spots.size
  claim if keeps(before, after) {
    (result is not none) == is_newly_repeated(herd, before, after, run)
  }

  claim if result is some(twin) { is_other_copy(herd, before, after, run, twin) }

  home = try homes_of(herd, after, run).first_where(it => run_at(before, it) is none)
  twin_of(herd, after, home)
}

// The homes where an unused run could still go, which the checklist shows.
pub fn open_homes(herd: Herd, plates: [Color?], run: Run) -> List<Int> {
  require plates.size == herd.spots.size
  claim every home: Int {
    result.has(home) == (herd.homes.has(home) and is_allowed(herd, plates, :place_run(home, run)))
  }

  claim is_ascending(result)

  // Putting the run in one of them never lights up a herd on which nothing was lit.
  claim if is_calm(herd, plates) {
    every home in result { is_calm(herd, after_move(:place_run(home, run), plates)) }
  }

  // The home that the run has in a solution is never left out.
  claim every solution: List<Color?> {
    if completes(herd, plates, solution) {
      every home in herd.homes {
        if rules.holds(solution, home, run) { result.has(home) }
      }
    }
  }

  herd.homes.filter(home => obstacle_to(herd, plates, :place_run(home, run)) is none)
}
