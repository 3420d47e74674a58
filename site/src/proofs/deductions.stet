part of deductions

// A mark that leaves a plate one color rules out the other two alike.
proof fn marks_agree(herd: Herd, plates: [Color?], move: Move) {
  require plates.size == herd.spots.size and is_step(herd, plates, move)
  claim if move is :color_plate(plate, color) {
    others = rivals(herd, move)
    others.size == 2
      and first_mark_against(herd, plates, others[0]) == first_mark_against(herd, plates, others[1])
      and (first_mark_against(herd, plates, others[0]) is not none)
        == is_settled_by_mark(herd, plates, plate, color)
  }

  :color_plate(plate, color) = move else return
  one = if color == :red { Color.gold } else { Color.red }
  two = if color == :blue { Color.gold } else { Color.blue }
  prove rivals(herd, move) == [Move.color_plate(plate, one), :color_plate(plate, two)]
  prove every pair in herd.pairs {
    if pair.is_marked {
      rules_out(herd, plates, :breaks(pair), :color_plate(plate, one))
        == rules_out(herd, plates, :breaks(pair), :color_plate(plate, two))
    }
  }

  prove first_mark_against(herd, plates, :color_plate(plate, one))
    == first_mark_against(herd, plates, :color_plate(plate, two))
}
