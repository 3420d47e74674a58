import ./helpers { careless_play, herd_for, read_plates, read_run, sample_answer }
import ./rules { repeated_homes }
import ./runs { all_runs }

// Only the first and third columns are marked.
const small_herd = herd_for("RGBRG RBBGR")

test "a run can't go where a plate has another color" {
  expect open_homes(small_herd, read_plates("..... ....."), read_run("RGB")) == [0, 1, 2, 5, 6, 7]
  expect open_homes(small_herd, read_plates("....R ....."), read_run("RGB")) == [0, 1, 5, 6, 7]
}

test "a move has to match across a mark, and differ where there's none" {
  plates = read_plates("RG... .....")
  expect obstacle_to(small_herd, plates, :color_plate(5, :red)) is none
  expect obstacle_to(small_herd, plates, :color_plate(5, :blue))
    == :breaks(Pair { upper: 0, lower: 5, is_marked: true })
  expect obstacle_to(small_herd, plates, :color_plate(6, :gold))
    == :breaks(Pair { upper: 1, lower: 6 })
}

test "a run can't go where it would repeat another with its neighbors" {
  (letters, move, run, twin) = each(
    ("GRG.G...", Move.place_run(5, read_run("RGB")), "GRG", 0),
    ("RR.R....", Move.color_plate(2, :red), "RRR", 1),
  )
  (herd, plates, repeat) =
    (herd_for("RRRRRRRR"), read_plates(letters), Obstacle.repeats(read_run(run)))
  expect obstacle_to(herd, plates, move) == repeat
  expect repeat.twin(herd, plates, move) == twin
}

test "one move can have several obstacles" {
  expect all_obstacles_to(small_herd, read_plates("RRR.. R...."), :place_run(5, read_run("RRR")))
    == [:breaks(Pair { upper: 1, lower: 6 }), :repeats(read_run("RRR"))]
}

test "a mistake elsewhere doesn't rule a run out" {
  expect open_homes(herd_for("RRRRRRR"), read_plates("RRRR..."), read_run("GBG")) == [4]
}

test "a run could go just where coloring it in breaks no rule" (is_colored: [Bool; 33]) {
  herd = herd_for(sample_answer)
  answer = read_plates(sample_answer)
  plates: List<Color?> =
    List.filled_by(33, plate => if is_colored[plate] { answer[plate] } else { none })
  for run in all_runs {
    expect open_homes(herd, plates, run) == herd.homes.filter(home => fits(herd, plates, home, run))
  }
}

// The plain way: color the three plates, and look over the whole herd.
fn fits(herd: Herd, plates: [Color?], home: Int, run: Run) -> Bool {
  var after: List<Color?> = plates
  for step, color in run.colors() {
    if (after[home + step] else color) != color { return false }
    after[home + step] = color
  }

  repeated_homes(herd, after).is_empty() and herd.pairs.all(pair => not check_broken(pair, after))
}

test "at every level, and among mistakes, a run could go just where it adds no clash" (
  number: u16,
  seed: Int,
) {
  set_time_limit(120s)
  for board in careless_play(number, seed) {
    herd = board.puzzle.herd
    for run in all_runs {
      expect open_homes(herd, board.plates, run)
        == herd.homes.filter(home => adds_no_clash(herd, board.plates, home, run))
    }
  }
}

// This goes by counting, and calls none of the rules.
fn adds_no_clash(herd: Herd, before: [Color?], home: Int, run: Run) -> Bool {
  var after: List<Color?> = before
  for step, color in run.colors() {
    if (after[home + step] else color) != color { return false }
    after[home + step] = color
  }

  if clash_count(herd, after) > clash_count(herd, before) { return false }
  herd.homes.all(start => {
    three = after[start..start + 3]
    three.has(none)
      or three == before[start..start + 3]
      or herd.homes.count(other => after[other..other + 3] == three) == 1
  })
}

fn clash_count(herd: Herd, plates: [Color?]) -> Int {
  herd.pairs.count(pair => {
    (upper, lower) = (plates[pair.upper], plates[pair.lower])
    upper is not none and lower is not none and pair.is_marked != (upper == lower)
  })
}
