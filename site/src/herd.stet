// Where the animals stand, and so which plates are neighbors.
//
// Plates are numbered through the whole herd, from the first animal's head to the last one's tail.
// A *home* is a place for a run, and goes by the number of the first of its three plates.
import ./runs { Color }

// An animal's first plate is in `column`, and each of the others is one column further on.
pub data Animal { column: Int, plate_count: Size }

// Where a plate is. `animal` counts rows from the top.
pub data Spot { animal: Int, column: Int }

// Two plates that stand side by side. They match if they're marked, and differ if they aren't.
pub data Pair { upper: Int, lower: Int, is_marked: Bool = false }

pub type Herd {
  pub readonly animals: List<Animal>,
  pub readonly spots: List<Spot>,
  pub readonly homes: List<Int>,
  pub readonly pairs: List<Pair>,
}
  // Each animal has just its own plates, and they're numbered from its head to its tail.
  claim every spot: Spot { @spots.has(spot) == is_on_animal(@animals, spot) }
  claim is_in_reading_order(@spots)
  // Any three plates in a row on one animal are a home, and no home continues onto the next animal.
  claim every home: Int { @homes.has(home) == starts_run(@spots, home) }
  claim is_ascending(@homes)
  // The pairs are just the plates that stand side by side, so no match can go without its mark.
  claim every pair in @pairs { are_side_by_side(@spots, pair.upper, pair.lower) }
  claim every upper: Int {
    every lower: Int {
      if are_side_by_side(@spots, upper, lower) { has_pair(@pairs, upper, lower) }
    }
  }

spec fn is_on_animal(animals: [Animal], spot: Spot) -> Bool {
  0 <= spot.animal < animals.size
    and 0 <= spot.column - animals[spot.animal].column < animals[spot.animal].plate_count
}

spec fn is_in_reading_order(spots: [Spot]) -> Bool {
  every later in 0..spots.size {
    every earlier in 0..later {
      comes_before(spots[earlier], spots[later].animal, spots[later].column)
    }
  }
}

spec fn comes_before(spot: Spot, animal: Int, column: Int) -> Bool {
  spot.animal < animal or (spot.animal == animal and spot.column < column)
}

// These plates or homes are in the herd's order, and none is there twice.
pub spec fn is_ascending(numbers: [Int]) -> Bool {
  every later in 0..numbers.size {
    every earlier in 0..later { numbers[earlier] < numbers[later] }
  }
}

spec fn has_pair(pairs: [Pair], upper: Int, lower: Int) -> Bool {
  pairs.has(Pair { upper, lower, is_marked: false })
    or pairs.has(Pair { upper, lower, is_marked: true })
}

spec fn starts_run(spots: [Spot], plate: Int) -> Bool {
  0 <= plate
    and plate + 2 < spots.size
    and spots[plate].animal == spots[plate + 1].animal
    and spots[plate].animal == spots[plate + 2].animal
}

spec fn are_side_by_side(spots: [Spot], upper: Int, lower: Int) -> Bool {
  0 <= upper < spots.size
    and 0 <= lower < spots.size
    and spots[lower].animal == spots[upper].animal + 1
    and spots[lower].column == spots[upper].column
}

// A new herd has no marks yet.
pub fn Herd.new(animals: [Animal]) -> Herd {
  claim result.animals == animals

  var spots = List<Spot>()
  for row, animal in animals {
    for step in 0..animal.plate_count {
      invariant every spot: Spot {
        spots.has(spot)
          == (is_on_animal(animals, spot) and comes_before(spot, row, animal.column + step))
      }

      spots.push(Spot { animal: row, column: animal.column + step })
    }
  }

  Herd { animals, homes: find_homes(spots), pairs: find_pairs(spots), spots }
}

fn find_homes(spots: [Spot]) -> List<Int> {
  claim every home: Int { result.has(home) == starts_run(spots, home) }
  claim is_ascending(result)

  var homes = List<Int>()
  for plate in 0..spots.size {
    invariant every home: Int {
      homes.has(home) == (home < plate and starts_run(spots, home))
    }

    if plate + 2 < spots.size
        and spots[plate..plate + 3].all(it => it.animal == spots[plate].animal) {
      homes.push(plate)
    }
  }

  homes
}

spec fn is_new_pair(spots: [Spot], pair: Pair) -> Bool {
  not pair.is_marked and are_side_by_side(spots, pair.upper, pair.lower)
}

fn find_pairs(spots: [Spot]) -> List<Pair> {
  claim every pair: Pair { result.has(pair) == is_new_pair(spots, pair) }

  var pairs = List<Pair>()
  for upper, spot in spots {
    below = Spot { animal: spot.animal + 1, column: spot.column }
    for lower, other in spots {
      invariant every pair: Pair {
        pairs.has(pair)
          == ((pair.upper < upper or (pair.upper == upper and pair.lower < lower))
            and is_new_pair(spots, pair))
      }

      if other == below { pairs.push(Pair { upper, lower }) }
    }
  }

  pairs
}

pub fn Herd.plate_count(self) -> Size { @spots.size }

// Marks every pair that matches when the plates have these colors, and no other.
pub fn Herd.mark_matches(edit self, colors: [Color]) {
  require colors.size == @spots.size
  claim @animals == old @animals
  claim every pair in @pairs { pair.is_marked == (colors[pair.upper] == colors[pair.lower]) }

  for edit pair in @pairs { pair.is_marked = colors[pair.upper] == colors[pair.lower] }
}
