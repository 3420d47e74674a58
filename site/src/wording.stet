// The sentences that the page says about a puzzle. People count animals and plates from 1.
import ./herd { Herd }

pub fn plate_name(herd: Herd, plate: Int) -> Text {
  "Animal {herd.spots[plate].animal + 1}, plate {place_on_back(herd, plate)}"
}

fn place_on_back(herd: Herd, plate: Int) -> Int {
  spot = herd.spots[plate]
  spot.column - herd.animals[spot.animal].column + 1
}
