// A hint on the herd: its answer, and a numbered pin wherever one of its reasons applies.
import ./board { Board }
import ./deductions { Deduction, Reason }
import ./game
import ./geometry { Point, plate_base, plate_center, plate_transform }
import ./hints { Hint }
import ./marks { Mark }
import ./moves { Move }
import ./plate { PlateShape, note_transform }
import ./spotlight { TagShape }

pub view HintPins(hint: Hint) {
  <g class="hint" aria-hidden="true">
    match hint {
      :mistakes(plates) => for plate in plates { <Ring plate={plate} kind="wrong"/> }
      :wrong_notes(notes) => for index, note in notes key index { <WrongNote note={note}/> }
      :next_step(deduction) => <Answer move={deduction.move}/>
    }
    if hint is :next_step(deduction) { <Evidence deduction={deduction}/> }
  </g>
}

view Answer(move: Move) {
  if move is :color_plate(plate, _) { <Ring plate={plate} kind="answer"/> }
  for plate, color in game.board.plates key plate {
    if color is none and move.color_for(plate) is some(suggested) {
      <g class="ghost" data-plate={plate} transform={plate_transform(game.herd, plate)}>
        <g transform="translate(0 -10) scale(0.66)"><PlateShape color={suggested}/></g>
      </g>
    }
  }
}

view Ring(plate: Int, kind: Literal) {
  center = plate_center(game.herd, plate)

  <circle class="ring {kind}" data-plate={plate} cx={center.x} cy={center.y} r="40"/>
}

// A plate may have another note that's right, so the ring goes around just the wrong one. A run's
// tags are put away during a hint, so this draws the one that it rings.
view WrongNote(note: Move) {
  match note {
    :color_plate(plate, color) => <g transform={plate_transform(game.herd, plate)}>
      <circle
        class="ring wrong note-ring"
        data-plate={plate}
        data-color={color.name}
        transform={note_transform(game.board.crossed_colors(plate), color)}
        r="18"
      />
    </g>
    :place_run(home, run) => <g>
      <TagShape run={run} home={home} is_crossed={true}/>
      corner = plate_base(game.herd, home + 1).moved(-33.0, 5.0)
      <rect
        class="ring wrong note-ring"
        data-home={home}
        x={corner.x}
        y={corner.y}
        width="66"
        height="36"
        rx="12"
      />
    </g>
  }
}

view Evidence(deduction: Deduction) {
  reasons = deduction.reasons

  // The lines come first, so that none of them runs through a number.
  for index, reason in reasons key index {
    if reason.obstacle is :breaks(pair) { <Mark herd={game.herd} pair={pair} tone="cited"/> }
  }
  match deduction.move {
    :color_plate(_, _) => for index, point in pin_points(game.board, reasons) key index {
      <Pin at={point} number={index + 1}/>
    }
    :place_run(_, _) => for index, reason in reasons key index {
      if reason.obstacle is :other_color { continue }
      for position, move in reason.ruled_out key position {
        <Rejected move={move} number={index + 1}/>
      }
    }
  }
}

// Where a plate's numbers go. If both point to the same run, they stand side by side.
fn pin_points(board: Board, reasons: [Reason]) -> List<Point> {
  sources = reasons.map(reason => source_of(board, reason))
  if sources is [first, second] and first == second {
    return [first.moved(-16.0, 0.0), second.moved(16.0, 0.0)]
  }

  sources
}

// What rules a color out is either the neighbor across a pair, or the run that would be repeated.
fn source_of(board: Board, reason: Reason) -> Point {
  herd = board.puzzle.herd
  if reason.obstacle is :breaks(pair) { return geometry.mark_center(herd, pair).moved(31.0, 0.0) }
  twin = reason.twin(herd, board.plates) else panic("only a blank plate is deduced")
  plate_base(herd, twin + 1).moved(0.0, 16.0)
}

view Rejected(move: Move, number: Int) {
  :place_run(home, run) = move else return
  center = plate_base(game.herd, home + 1).moved(0.0, 23.0)

  <g class="rejected" data-home={home}>
    <TagShape run={run} home={home}/>
    <path class="strike" d="M {center.moved(-26.0, 11.0).text()} l 52 -22"/>
    // The number goes on the tag's shoulder, since a mark's sign may hang just below it.
    <Pin at={center.moved(21.0, -24.0)} number={number}/>
  </g>
}

view Pin(at: Point, number: Int) {
  <g class="pin" transform="translate({at.text()})">
    <circle r="13"/>
    <text y="6.5">"{number}"</text>
  </g>
}
