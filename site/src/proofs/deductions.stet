part of deductions

// A mark that leaves a plate one color rules out the other two alike.
proof fn marks_agree(herd: Herd, plates: [Color?], move: Move) {
  require plates.size == herd.spots.size and is_step(herd, plates, move)
  claim if move is :color_plate(plate, color) {
    others = rivals(herd, move)
    others.size == 2
      and first_mark_against(herd, plates, others[0]) == first_mark_against(herd, plates, others[1])
      and (first_mark_against(herd, plates, others[0]) is not none)
        == is_settled_by_mark(herd, plates, plate, color)
  }

  :color_plate(plate, color) = move else return
  one = if color == :red { Color.gold } else { Color.red }
  two = if color == :blue { Color.gold } else { Color.blue }
  prove rivals(herd, move) == [Move.color_plate(plate, one), :color_plate(plate, two)]
  prove every pair in herd.pairs {
    if pair.is_marked {
      rules_out(herd, plates, :breaks(pair), :color_plate(plate, one))
        == rules_out(herd, plates, :breaks(pair), :color_plate(plate, two))
    }
  }

  prove first_mark_against(herd, plates, :color_plate(plate, one))
    == first_mark_against(herd, plates, :color_plate(plate, two))
}

// Coloring other plates correctly never spoils a step, which stays there until it's taken.
proof fn step_lasts(herd: Herd, plates: [Color?], later: [Color?], solution: [Color?], move: Move) {
  require is_step(herd, plates, move) and keeps(plates, later) and completes(herd, later, solution)
  require is_made(move, solution) and not is_made(move, later)
  claim is_step(herd, later, move)

  moves.solution_allows(herd, later, solution, move)
  prove every other: Move {
    if is_allowed(herd, later, other) { is_allowed(herd, plates, other) }
  } by {
    moves.allowed_earlier(herd, plates, later, solution, other)
  }
}

// So a player who has run out of steps has already taken this one.
proof fn step_is_made_at_rest(herd: Herd, plates: [Color?], move: Move) {
  require is_step(herd, plates, move) and is_forced(herd, plates, move)
  claim every rest: List<Color?> {
    if keeps(plates, rest) and is_at_rest(herd, rest) { keeps(after_move(move, plates), rest) }
  } by {
    prove every solution: List<Color?> {
      if completes(herd, rest, solution) { is_made(move, rest) }
    } by {
      if not is_made(move, rest) { step_lasts(herd, plates, rest, solution, move) }
    }
  }
}

proof fn trail_starts(herd: Herd, givens: [Color?], sentences: Int) {
  claim is_reachable(herd, givens, givens, sentences)
}

proof fn trail_goes_on(herd: Herd, givens: [Color?], plates: [Color?], move: Move, sentences: Int) {
  require is_reachable(herd, givens, plates, sentences)
    and is_short_step(herd, plates, move, sentences)
  claim is_reachable(herd, givens, after_move(move, plates), sentences)

  prove every trail: Trail {
    if end_of(herd, givens, trail.moves, sentences) == some(plates) {
      is_reachable(herd, givens, after_move(move, plates), sentences)
    }
  } by {
    longer = Trail { moves: trail.moves + [move] }
    prove end_of(herd, givens, longer.moves, sentences) == some(after_move(move, plates))
  }
}
