// The two ways to make progress without guessing: a plate that has one possible color, and a run
// that has one possible home. Both come down to listing the options and ruling out all but one.
import ./covers { smallest_cover }
import ./herd { Herd, Pair }
import ./moves {
  Move, Obstacle, after_move, all_obstacles_to, completes, first_mark_against, is_allowed, is_made,
  keeps, obstacle_to, rules_out,
}
import ./rules { is_solution, is_used }
import ./runs { Color, Run, all_runs }
import ./steps {
  Trail, cites_mark, end_of, explains, has_step, is_at_rest, is_forced, is_reachable,
  is_settled_by_mark, is_short_step, is_simplest, is_step, is_well_explained, needs_at_least,
  question_of, rivals, takes_at_least, turn_of,
}

part proofs/deductions

pub type Question = color_of(plate: Int) | home_of(run: Run)

// One sentence of an explanation. A single obstacle may rule out several options.
pub data Reason { obstacle: Obstacle, ruled_out: List<Move> }

// For a reason against a color that would repeat a run, this is where the other copy is.
pub fn Reason.twin(self, herd: Herd, plates: [Color?]) -> Int? {
  @obstacle.twin(herd, plates, @ruled_out[0])
}

pub data Deduction { move: Move, reasons: List<Reason> }

// The plates come first, so a plate wins a tie with a run.
pub fn all_questions(herd: Herd) -> List<Question> {
  claim every plate in 0..herd.spots.size { result.has(:color_of(plate)) }
  claim every run: Run { result.has(:home_of(run)) }
  claim every turn, question in result { turn_of(herd, question) == turn }

  List.filled_by(herd.spots.size, plate => Question.color_of(plate))
    + all_runs.map(run => Question.home_of(run))
}

fn Question.is_within(self, herd: Herd) -> Bool {
  match self {
    :color_of(plate) => 0 <= plate < herd.spots.size
    :home_of(_) => true
  }
}

fn Question.is_open(self, herd: Herd, plates: [Color?]) -> Bool {
  match self {
    :color_of(plate) => plates[plate] is none
    :home_of(run) => not is_used(herd, plates, run)
  }
}

// Any solution takes one of these.
fn Question.options(self, herd: Herd) -> List<Move> {
  claim every solution: List<Color?> {
    if is_solution(herd, solution) and @is_within(herd) {
      any option in result { is_made(option, solution) }
    }
  }

  claim match self {
    :color_of(plate) => every color: Color { result.has(:color_plate(plate, color)) }
    :home_of(run) => every home in herd.homes { result.has(:place_run(home, run)) }
  }

  claim every option in result {
    question_of(option) == self and if option is :place_run(home, _) { herd.homes.has(home) }
  }

  claim if self is :color_of(plate) {
    result
      == [Move.color_plate(plate, :red), :color_plate(plate, :gold), :color_plate(plate, :blue)]
  }

  claim every later in 0..result.size {
    every earlier in 0..later { result[earlier] != result[later] }
  }

  match self {
    :color_of(plate) => Color.all.map(color => Move.color_plate(plate, color))
    :home_of(run) => herd.homes.map(home => Move.place_run(home, run))
  }
}

// The answer to an open question, if just one of its options has no obstacle.
pub fn only_option(herd: Herd, plates: [Color?], question: Question) -> Move? {
  require plates.size == herd.spots.size and question.is_within(herd)
  claim every move: Move {
    (result == some(move)) == (question_of(move) == question and is_step(herd, plates, move))
  }

  claim if result is some(move) { is_forced(herd, plates, move) }

  if not question.is_open(herd, plates) { return none }
  var found: Move? = none
  options = question.options(herd)
  for index, option in options {
    invariant every earlier in options[..index] {
      found == some(earlier) or not is_allowed(herd, plates, earlier)
    }

    invariant if found is some(move) {
      options[..index].has(move) and is_allowed(herd, plates, move)
    }

    if obstacle_to(herd, plates, option) is not none { continue }
    if found is not none { return none }
    found = option
  }

  prove every solution: List<Color?> {
    if completes(herd, plates, solution) { found is some(move) and is_made(move, solution) }
  } by {
    prove every option in options {
      if is_made(option, solution) { found == some(option) }
    } by {
      moves.solution_allows(herd, plates, solution, option)
    }
  }

  found
}

pub fn deduce(herd: Herd, plates: [Color?], question: Question) -> Deduction? {
  require plates.size == herd.spots.size and question.is_within(herd)
  claim every move: Move {
    (result is some(deduction) and deduction.move == move)
      == (question_of(move) == question and is_step(herd, plates, move))
  }

  claim if result is some(deduction) { is_forced(herd, plates, deduction.move) }
  claim if result is some(deduction) { is_well_explained(herd, plates, deduction) }

  move = try only_option(herd, plates, question)
  others = question.options(herd).filter(option => option != move)
  prove others == rivals(herd, move)
  proof marks_agree(herd, plates, move)
  reasons = match question {
    :color_of(_) => reasons_against_colors(herd, plates, others)
    :home_of(_) => reasons_against_homes(herd, plates, others)
  }

  Deduction { move, reasons }
}

spec fn are_ruled_out(herd: Herd, plates: [Color?], options: [Move]) -> Bool {
  plates.size == herd.spots.size and every option in options {
    option.is_within(plates.size) and not is_allowed(herd, plates, option)
  }
}

// A mark says what color a plate is. Any other sentence names just one color that it isn't.
fn reasons_against_colors(herd: Herd, plates: [Color?], options: [Move]) -> List<Reason> {
  proved require options.size > 0 and are_ruled_out(herd, plates, options)
  claim explains(herd, plates, result, options)
  claim every reason in result { reason.ruled_out.size == 1 or cites_mark(reason) }
  claim result.size == options.size or (result.size == 1 and cites_mark(result[0]))
  claim every pair: Pair {
    if every option in options { first_mark_against(herd, plates, option) == some(pair) } {
      result.size == 1
    }
  }

  reasons = options.map(option => Reason {
    obstacle: obstacle_to(herd, plates, option) else panic("only one color has no obstacle"),
    ruled_out: [option],
  })

  obstacle = reasons[0].obstacle
  if obstacle.is_mark() and reasons.all(reason => reason.obstacle == obstacle) {
    return [Reason { obstacle, ruled_out: options }]
  }

  reasons
}

// A home may have several obstacles, so this picks the fewest that rule out all of the homes.
fn reasons_against_homes(herd: Herd, plates: [Color?], options: [Move]) -> List<Reason> {
  proved require are_ruled_out(herd, plates, options)
  claim explains(herd, plates, result, options)
  claim needs_at_least(herd, plates, result.size, options)

  obstacles = options.map(option => all_obstacles_to(herd, plates, option))
  var reasons = smallest_cover(obstacles).map(obstacle => Reason { obstacle, ruled_out: [] })
  for index, option in options {
    first = reasons.find_where(reason => obstacles[index].has(reason.obstacle))
    reasons[first else panic("the cover leaves out no home")].ruled_out.push(option)
  }

  // "Everywhere else" has to come last to make sense.
  reasons.sorted_by(reason => reason.obstacle is :other_color)
}

// Of all the plates and runs that can be deduced, this is the one that takes the fewest reasons.
pub fn simplest_deduction(herd: Herd, plates: [Color?]) -> Deduction? {
  require plates.size == herd.spots.size
  claim if result is some(chosen) { is_forced(herd, plates, chosen.move) }
  claim (result is not none) == has_step(herd, plates)
  claim if result is some(chosen) { is_well_explained(herd, plates, chosen) }
  claim if result is some(chosen) { is_simplest(herd, plates, chosen) }

  deductions = all_questions(herd).filter_map(question => deduce(herd, plates, question))
  prove every deduction in deductions {
    is_step(herd, plates, deduction.move) and is_well_explained(herd, plates, deduction)
  }

  prove every move: Move {
    if is_step(herd, plates, move) {
      any deduction in deductions { deduction.move == move }
    }
  } by {
    prove all_questions(herd).has(question_of(move))
    prove deduce(herd, plates, question_of(move)) is some(found)
      and found.move == move
      and deductions.has(found)
  }

  prove every later in 0..deductions.size {
    every earlier in 0..later {
      turn_of(herd, question_of(deductions[earlier].move))
        < turn_of(herd, question_of(deductions[later].move))
    }
  }

  deductions.min_by(deduction => deduction.reasons.size)
}

// How hard a step is, which decides the givens that a puzzle needs. It's kept apart from a hint's
// sentences, since any change to it changes the herds behind links and saved games.
fn Question.difficulty(self, herd: Herd, plates: [Color?]) -> Int {
  require plates.size == herd.spots.size

  // A run never takes more sentences than this.
  claim every move: Move {
    if move is :place_run(_, _) and question_of(move) == self and is_step(herd, plates, move) {
      not takes_at_least(herd, plates, move, result + 1)
    }
  }

  var found = Set<(Obstacle, Int?)>()
  spec var said = List<Obstacle>()
  options = @options(herd)
  for index, option in options {
    invariant said.size == found.size and every entry in found { said.has(entry.0) }
    invariant every earlier in options[..index] {
      is_allowed(herd, plates, earlier)
        or any obstacle in said { rules_out(herd, plates, obstacle, earlier) }
    }

    obstacle = obstacle_to(herd, plates, option) else continue
    entry = (obstacle, obstacle.twin(herd, plates, option))
    spec said = if found.has(entry) { said } else { said + [obstacle] }
    found.add(entry)
  }

  found.size
}

// Colors all that can be deduced by steps that are each no harder than `max_difficulty`.
pub fn deduce_all(herd: Herd, givens: [Color?], max_difficulty: Int) -> List<Color?> {
  require givens.size == herd.spots.size
  claim keeps(givens, result)
  claim every solution: List<Color?> {
    if completes(herd, givens, solution) { completes(herd, result, solution) }
  }

  // A run takes no more sentences than its difficulty, and a plate no more than two.
  claim is_reachable(herd, givens, result, max(2, max_difficulty))

  // A player who colors the plates in another order doesn't run out of steps any sooner.
  claim every rest: List<Color?> {
    if keeps(givens, rest) and is_at_rest(herd, rest) { keeps(result, rest) }
  }

  var plates: List<Color?> = givens
  proof trail_starts(herd, givens, max(2, max_difficulty))
  loop {
    before = copy plates
    for question in all_questions(herd) {
      move = only_option(herd, plates, question) else continue
      proof step_is_made_at_rest(herd, plates, move)
      if question.difficulty(herd, plates) <= max_difficulty {
        proof trail_goes_on(herd, givens, plates, move, max(2, max_difficulty))
        plates = move.applied_to(plates)
      }
    }

    if plates == before { return plates }
  }
}
