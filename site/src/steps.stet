// What a step is, and what makes one the best hint. These are the README's rules as the claims see
// them. None of it is ever run, and it calls none of the code that it judges.
import ./deductions { Deduction, Question, Reason }
import ./herd { Herd, Pair }
import ./moves { Move, Obstacle, after_move, completes, is_allowed, is_made, rules_out }
import ./rules { holds }
import ./runs { Color, checklist_position }

// Whether every way of finishing the puzzle from here includes this move.
pub spec fn is_forced(herd: Herd, plates: [Color?], move: Move) -> Bool {
  every solution: List<Color?> {
    if completes(herd, plates, solution) { is_made(move, solution) }
  }
}

// The move gives a blank plate its one possible color, or an unused run its one possible home.
pub spec fn is_step(herd: Herd, plates: [Color?], move: Move) -> Bool {
  opaque
  match move {
    :color_plate(plate, color) => 0 <= plate < plates.size
      and plates[plate] is none
      and every other: Color {
        is_allowed(herd, plates, :color_plate(plate, other)) == (other == color)
      }
    :place_run(home, run) => herd.homes.has(home)
      and (every other in herd.homes { not holds(plates, other, run) })
      and every other in herd.homes {
        is_allowed(herd, plates, :place_run(other, run)) == (other == home)
      }
  }
}

pub spec fn question_of(move: Move) -> Question {
  match move {
    :color_plate(plate, _) => :color_of(plate)
    :place_run(_, run) => :home_of(run)
  }
}

// Each reason is true of all that it's said of, and between them they rule out all these options.
pub spec fn explains(herd: Herd, plates: [Color?], reasons: [Reason], options: [Move]) -> Bool {
  (every reason in reasons {
    every option in reason.ruled_out { rules_out(herd, plates, reason.obstacle, option) }
  })
    and every option in options {
      any reason in reasons { reason.ruled_out.has(option) }
    }
}

pub spec fn cites_mark(reason: Reason) -> Bool {
  reason.obstacle is :breaks(Pair { is_marked: true, .. })
}

// A mark joins the plate to one that has a color, and so rules out both of the others.
pub spec fn is_settled_by_mark(herd: Herd, plates: [Color?], plate: Int, color: Color) -> Bool {
  any pair in herd.pairs {
    pair.is_marked and every other: Color {
      other == color or rules_out(herd, plates, :breaks(pair), :color_plate(plate, other))
    }
  }
}

// No set of true sentences that rules out all these options is smaller than `count`.
pub spec fn needs_at_least(herd: Herd, plates: [Color?], count: Int, options: [Move]) -> Bool {
  every obstacles: List<Obstacle> {
    if (every option in options {
      any obstacle in obstacles { rules_out(herd, plates, obstacle, option) }
    }) {
      count <= obstacles.size
    }
  }
}

// The other colors of the move's plate, or the other homes of its run.
pub spec fn rivals(herd: Herd, move: Move) -> [Move] {
  match move {
    :color_plate(plate, _) =>
      Color.all.map(color => Move.color_plate(plate, color)).filter(it => it != move)
    :place_run(_, run) => herd.homes.map(home => Move.place_run(home, run)).filter(it => it != move)
  }
}

// This step can't be explained in fewer than `count` sentences.
pub spec fn takes_at_least(herd: Herd, plates: [Color?], move: Move, count: Int) -> Bool {
  match move {
    :color_plate(plate, color) => count
      <= if is_settled_by_mark(herd, plates, plate, color) { 1 } else { 2 }
    :place_run(_, _) => needs_at_least(herd, plates, count, rivals(herd, move))
  }
}

// The reasons are true, rule out every rival, and are as few as can be. A sentence about a plate
// names one color, unless it's about a mark.
pub spec fn is_well_explained(herd: Herd, plates: [Color?], deduction: Deduction) -> Bool {
  opaque
  explains(herd, plates, deduction.reasons, rivals(herd, deduction.move))
    and takes_at_least(herd, plates, deduction.move, deduction.reasons.size)
    and if deduction.move is :color_plate(_, _) {
      every reason in deduction.reasons { reason.ruled_out.size == 1 or cites_mark(reason) }
    }
}

// In a tie, a plate beats a run, an earlier plate beats a later one, and runs go in the checklist's
// order.
pub spec fn turn_of(herd: Herd, question: Question) -> Int {
  match question {
    :color_of(plate) => plate
    :home_of(run) => herd.spots.size + checklist_position(run)
  }
}

// No step at all is quicker to explain, and none that wins a tie is as quick.
pub spec fn is_simplest(herd: Herd, plates: [Color?], chosen: Deduction) -> Bool {
  opaque
  is_step(herd, plates, chosen.move) and every other: Move {
    if is_step(herd, plates, other) {
      wins_tie = turn_of(herd, question_of(other)) < turn_of(herd, question_of(chosen.move))
      takes_at_least(herd, plates, other, chosen.reasons.size + if wins_tie { 1 } else { 0 })
    }
  }
}

pub spec fn has_step(herd: Herd, plates: [Color?]) -> Bool {
  any move: Move { is_step(herd, plates, move) }
}

// The puzzle could still be finished from here, but no step is left to take.
pub spec fn is_at_rest(herd: Herd, plates: [Color?]) -> Bool {
  opaque
  (any solution: List<Color?> { completes(herd, plates, solution) }) and not has_step(herd, plates)
}

pub spec data Trail { moves: List<Move> }

// Steps of at most `sentences` sentences each lead from the givens to these plates.
pub spec fn is_reachable(herd: Herd, givens: [Color?], plates: [Color?], sentences: Int) -> Bool {
  opaque
  any trail: Trail { end_of(herd, givens, trail.moves, sentences) == some(plates) }
}

// This is none if one of the moves isn't a step, or takes too many sentences.
pub spec fn end_of(herd: Herd, givens: [Color?], trail: [Move], sentences: Int) -> [Color?]? {
  move = trail.last() else return givens
  plates = try end_of(herd, givens, trail[..trail.size - 1], sentences)
  if is_short_step(herd, plates, move, sentences) { after_move(move, plates) } else { none }
}

pub spec fn is_short_step(herd: Herd, plates: [Color?], move: Move, sentences: Int) -> Bool {
  opaque
  is_step(herd, plates, move) and not takes_at_least(herd, plates, move, sentences + 1)
}
