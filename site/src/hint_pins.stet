// A hint on the herd: its answer, and a numbered pin wherever one of its reasons applies.
import ./deductions { Deduction, Reason }
import ./game
import ./geometry { Point, plate_base, plate_center, plate_transform }
import ./hints { Hint }
import ./marks { Mark }
import ./moves { Move }
import ./plate { PlateShape }
import ./spotlight { Token }

pub view HintPins(hint: Hint) {
  <g class="hint" aria-hidden="true">
    match hint {
      :mistakes(plates) => for plate in plates { <Ring plate={plate} kind="wrong"/> }
      :next_step(deduction) => <Answer move={deduction.move}/>
    }
    if hint is :next_step(deduction) {
      for index, reason in deduction.reasons key index {
        <Evidence reason={reason} number={index + 1}/>
      }
    }
  </g>
}

view Answer(move: Move) {
  if move is :color_plate(plate, _) { <Ring plate={plate} kind="answer"/> }
  for plate, color in game.board.plates key plate {
    if color is none and move.color_for(plate) is some(suggested) {
      <g class="ghost" data-plate={plate} transform={plate_transform(game.herd, plate)}>
        <g transform="translate(0 -10) scale(0.66)"><PlateShape color={suggested}/></g>
      </g>
    }
  }
}

view Ring(plate: Int, kind: Literal) {
  center = plate_center(game.herd, plate)

  <circle class="ring {kind}" data-plate={plate} cx={center.x} cy={center.y} r="40"/>
}

view Evidence(reason: Reason, number: Int) {
  if reason.obstacle is :other_color { return }
  if reason.obstacle is :breaks(pair) { <Mark herd={game.herd} pair={pair} tone="cited"/> }
  match reason.ruled_out[0] {
    :color_plate(_, _) => <Pin at={source_of(reason)} number={number}/>
    :place_run(_, _) => for index, move in reason.ruled_out key index {
      <Rejected move={move} number={number}/>
    }
  }
}

// What rules a color out is either the neighbor across a pair, or the run that would be repeated.
fn source_of(reason: Reason) -> Point {
  match reason.obstacle {
    :breaks(pair) => geometry.mark_center(game.herd, pair).moved(25.0, 0.0)
    :repeats(_, twin) => plate_base(game.herd, twin + 1).moved(0.0, 16.0)
    :other_color => panic("only a blank plate is deduced")
  }
}

view Rejected(move: Move, number: Int) {
  :place_run(home, run) = move else return
  center = plate_base(game.herd, home + 1).moved(0.0, 23.0)

  <g class="rejected" data-home={home}>
    <Token run={run} home={home}/>
    <path class="strike" d="M {center.moved(-26.0, 11.0).text()} l 52 -22"/>
    <Pin at={center.moved(22.0, 22.0)} number={number}/>
  </g>
}

view Pin(at: Point, number: Int) {
  <g class="pin" transform="translate({at.text()})">
    <circle r="13"/>
    <text y="6.5">"{number}"</text>
  </g>
}
