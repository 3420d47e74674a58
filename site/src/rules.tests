import ./helpers { herd_for, read_plates, read_run, sample_answer }

test "a herd with each run once is solved" {
  expect is_solved(herd_for(sample_answer), read_plates(sample_answer))
}

test "changing or clearing any one plate spoils it" {
  plate = each(0..33)
  color: Color? = each(none, :red, :gold, :blue)
  var plates = read_plates(sample_answer)
  if plates[plate] == color { return }
  plates[plate] = color
  expect not is_solved(herd_for(sample_answer), plates)
}

test "having each run once isn't enough if the marks disagree" {
  reordered = "GRGBRBGRBBG RRRGRRBRGGR BGGGBGBBBRR"
  expect is_solved(herd_for(reordered), read_plates(reordered))
  expect not is_solved(herd_for(sample_answer), read_plates(reordered))
}

test "a repeated run is found in both places, even if they overlap" {
  herd = herd_for("RRRRR RRRRR")
  expect repeated_homes(herd, read_plates("RGB.. .RGB.")) == [0, 6]
  expect repeated_homes(herd, read_plates("RGRGR .....")) == [0, 2]
  expect homes_of(herd, read_plates("RGRGR ..RGR"), read_run("RGR")) == [0, 2, 7]
}

test "a run isn't repeated by its mirror image, or across two animals" {
  herd = herd_for("RRRRR RRRRR")
  expect repeated_homes(herd, read_plates("RGB.. ..BGR")).is_empty()
  expect repeated_homes(herd, read_plates("RGBRG B....")).is_empty()
}

test "a pair is broken by differing across a mark, or by matching without one" {
  herd = herd_for("RRRRRR RRRGGG")
  plates = read_plates("BBBBBB BG.BG.")
  expect herd.pairs.map(pair => check_broken(pair, plates))
    == [false, true, false, true, false, false]
}
