import ./helpers { herd_for, read_plates, read_run, sample_answer }
import ./herd { Pair }

const sample_herd = herd_for(sample_answer)

fn simplest(letters: Str) -> Deduction {
  simplest_deduction(sample_herd, read_plates(letters)) else panic("nothing can be deduced")
}

test "nothing follows from a blank herd, or from a solved one" {
  expect simplest_deduction(sample_herd, List.filled(33, none)) is none
  expect simplest_deduction(sample_herd, read_plates(sample_answer)) is none
}

test "one mark is reason enough, even if the plate's other neighbor rules out a color too" {
  deduction = simplest("..R........ ........... ..G........")
  expect deduction.move == :color_plate(13, :gold)
  expect deduction.reasons == [
    Reason {
      obstacle: :breaks(Pair { upper: 13, lower: 24, is_marked: true }),
      ruled_out: [:color_plate(13, :red), :color_plate(13, :blue)],
    },
  ]
}

test "a plate between two unmarked neighbors takes two reasons" {
  deduction = simplest("R.......... ........... B..........")
  expect deduction.move == :color_plate(11, :gold)
  expect deduction.reasons.size == 2
}

test "a run is chosen when it's quicker to explain than any plate" {
  // The blank plate can't be gold or blue, which is two reasons. Blue-red-red has nowhere else
  // to go, which is one.
  plates = read_plates("RRRGRRBRGGR GRGBRBGRBBG BGGGBGBBBR.")
  expect deduce(sample_herd, plates, :color_of(32))?.reasons.size == 2
  expect simplest_deduction(sample_herd, plates)?.move == :place_run(30, read_run("BRR"))
}

test "a plate is chosen when it's as quick to explain as a run" {
  plates = read_plates("R.RGRRBRGGR GRGBRBGRBBG BGGGBGBBBRR")
  expect deduce(sample_herd, plates, :home_of(read_run("RRR")))?.reasons.size == 1
  expect simplest_deduction(sample_herd, plates)?.move == :color_plate(1, :red)
}

test "an explanation accounts for each other option, once" (is_colored: [Bool; 33]) {
  answer = read_plates(sample_answer)
  plates: List<Color?> =
    List.filled_by(33, plate => if is_colored[plate] { answer[plate] } else { none })
  for question in all_questions(sample_herd) {
    deduction = deduce(sample_herd, plates, question) else continue
    mentioned = deduction.reasons.flat_map(reason => reason.ruled_out) + [deduction.move]
    expect mentioned.size == if question is :color_of(_) { 3 } else { 27 }
    expect Set.of(mentioned).size == mentioned.size
  }
}

test "deducing stops at steps that are too hard" {
  givens = read_plates("R.......... ........... B..........")
  expect deduce_all(sample_herd, givens, 1) == givens
  expect deduce_all(sample_herd, givens, 2) == read_plates("R.......... G.......... B..........")
}
