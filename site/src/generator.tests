import crc { crc32 }
import ./deductions { simplest_deduction }
import ./helpers { write_plates }

fn givens_of(level: Level, number: Int) -> Text {
  puzzle = generate(level, number)
  write_plates(puzzle.herd, puzzle.givens)
}

// If these change, people's links and saved games will open different puzzles.
expect givens_of(:easy, 1) == "BB...G. ...RR.R. ...B... ..B..R.. .G..B.."
expect givens_of(:medium, 3) == ".GR....R. ...R.... ...B.R.G. .B.G....."
expect givens_of(:hard, 4) == "..G........ ........R.. ....GBBR..."

// A small change to the deductions alters only some herds, so this pins many more, marks and all.
fn checksum_of_first_herds(level: Level) -> u32 {
  var checksum: u32 = 0
  for number in 1..=40 {
    puzzle = generate(level, number)
    marks = puzzle.herd.pairs.map(pair => if pair.is_marked { "=" } else { "." }).join("")
    checksum = crc32(checksum, write_plates(puzzle.herd, puzzle.givens) + marks)
  }

  checksum
}

test "a level and a number go on opening the same herd" {
  set_time_limit(120s)
  expect checksum_of_first_herds(:easy) == 1344486506
  expect checksum_of_first_herds(:medium) == 2314227101
  expect checksum_of_first_herds(:hard) == 2345690539
}

expect Level.all.all(level => Herd(level.animals()).homes.size == 27)

test "a puzzle has few givens, and one solution" {
  puzzle = generate(each(Level.easy, Level.medium, Level.hard), each(1..=8))
  expect puzzle.given_count() <= 14
  expect count_solutions(puzzle, []) == 1
}

test "a herd opens even if its first givens get less far together than they did one by one" {
  (level, number) = each((Level.easy, 1977), (Level.medium, 821), (Level.hard, 765))
  puzzle = generate(level, number)
  expect puzzle.given_count() <= 14
  expect count_solutions(puzzle, []) == 1
}

test "the first hard puzzles need longer steps than the easy ones" {
  expect not is_easy(generate(:hard, each(1..=8)))
}

test "hints finish a puzzle, whichever plates were colored first" (
  number: u16,
  head_start: List<u8>,
) {
  puzzle = generate(Level.all[number % 3], number)
  var plates = copy puzzle.givens
  for pick in head_start {
    plates[pick % plates.size] = puzzle.answer[pick % plates.size]
  }

  while simplest_deduction(puzzle.herd, plates) is some(deduction) {
    after = deduction.move.applied_to(plates)
    expect after != plates
    plates = after
  }

  expect plates == puzzle.answer
}

// A plain search, which shares no code with the deductions. It counts the ways to go on from
// `colors`, which are those of the first few plates.
fn count_solutions(puzzle: Puzzle, colors: [Color]) -> Int {
  if colors.size == puzzle.givens.size { return 1 }
  Color.all.sum(color => {
    longer = colors + [color]
    if is_last_plate_allowed(puzzle, longer) { count_solutions(puzzle, longer) } else { 0 }
  })
}

fn is_last_plate_allowed(puzzle: Puzzle, colors: [Color]) -> Bool {
  last = colors.size - 1
  if (puzzle.givens[last] else colors[last]) != colors[last] { return false }
  for pair in puzzle.herd.pairs {
    if pair.lower == last and pair.is_marked != (colors[pair.upper] == colors[last]) {
      return false
    }
  }

  homes = puzzle.herd.homes
  not homes.has(last - 2)
    or not homes.any(home => home < last - 2 and colors[home..home + 3] == colors[last - 2..])
}
