part of moves

// Taking colors away can't light anything up.
proof fn part_is_calm(herd: Herd, part: [Color?], whole: [Color?]) {
  require whole.size == herd.spots.size and keeps(part, whole) and is_calm(herd, whole)
  claim is_calm(herd, part)
}

pub proof fn solution_allows(herd: Herd, plates: [Color?], solution: [Color?], move: Move) {
  require completes(herd, plates, solution) and is_made(move, solution)
  claim is_allowed(herd, plates, move)

  part_is_calm(herd, after_move(move, plates), solution)
}

// On the way to a solution, coloring more plates can only rule more moves out.
pub proof fn allowed_earlier(
  herd: Herd,
  plates: [Color?],
  later: [Color?],
  solution: [Color?],
  move: Move,
) {
  require keeps(plates, later)
    and completes(herd, later, solution)
    and is_allowed(herd, later, move)
  claim is_allowed(herd, plates, move)

  part_is_calm(herd, later, solution)
  part_is_calm(herd, after_move(move, plates), after_move(move, later))
}

proof fn allowed_unless_ruled_out(herd: Herd, plates: [Color?], move: Move) {
  require plates.size == herd.spots.size
  claim is_allowed(herd, plates, move)
    == every obstacle: Obstacle { not rules_out(herd, plates, obstacle, move) }

  after = after_move(move, plates)
  if not is_made(move, after) {
    prove rules_out(herd, plates, :other_color, move)
    return
  }

  prove every pair in herd.pairs {
    if is_broken(pair, after) and not is_broken(pair, plates) {
      rules_out(herd, plates, :breaks(pair), move)
    }
  }

  prove every home in herd.homes {
    every run: Run {
      if rules.holds(after, home, run)
          and is_repeat(herd, after, home)
          and not is_full(plates, home) {
        rules_out(herd, plates, :repeats(run), move)
      }
    }
  }
}
