// The picture of the herd, which is the puzzle's board.
import ./geometry { plate_transform, view_box }
import ./marks { Mark }
import ./plate { PlateShape }
import ./puzzles { Puzzle }
import ./stegosaurus { Stegosaurus }
import ./wording

pub view Meadow(puzzle: Puzzle) {
  herd = puzzle.herd

  <svg id="herd" viewBox={view_box(herd)} role="group" aria-label="The herd">
    for row in 0..herd.animals.size {
      for plate in 0..herd.plate_count() if herd.spots[plate].animal == row {
        <g
          class="plate"
          role="img"
          aria-label={wording.plate_name(herd, plate)}
          transform={plate_transform(herd, plate)}
        >
          <PlateShape color={puzzle.givens[plate]} is_given={puzzle.givens[plate] is not none}/>
        </g>
      }
      <Stegosaurus herd={herd} row={row}/>
    }
    for pair in herd.pairs if pair.is_marked key pair.upper { <Mark herd={herd} pair={pair}/> }
  </svg>
}
