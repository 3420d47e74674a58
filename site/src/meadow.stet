// The picture of the herd, which is the puzzle's board.
import ./attention
import ./controls
import ./game
import ./geometry { plate_transform, view_box }
import ./hint_pins { HintPins }
import ./keyboard
import ./marks { Mark }
import ./plate { PlateShape }
import ./ripple { Flush, FlushGradients, ripple_delay_ms }
import ./spotlight { Bands, Tag }
import ./stegosaurus { Stegosaurus }
import ./wording

pub view Meadow() {
  <svg
    class.solved={game.is_solved}
    viewBox={view_box(game.herd)}
    role="group"
    aria-label="The herd"
  >
    <FlushGradients/>
    for row in 0..game.herd.animals.size { <Row row={row}/> }
    for pair in game.herd.pairs key pair.upper {
      if game.broken_pairs.has(pair) {
        <Mark herd={game.herd} pair={pair} tone="broken"/>
      } else if pair.is_marked {
        <Mark herd={game.herd} pair={pair}/>
      }
    }
    if attention.hint is some(hint) { <HintPins hint={hint}/> }
    if spotlight.shown_standing is some(standing) {
      for home in standing.tags {
        <Tag run={standing.run} home={home} is_crossed={not standing.homes.has(home)}/>
      }
    }
  </svg>
}

// Each animal stands in front of the one above it.
view Row(row: Int) {
  <Bands row={row}/>
  for plate in 0..game.herd.plate_count() if game.herd.spots[plate].animal == row {
    <Plate plate={plate}/>
  }
  <Stegosaurus herd={game.herd} row={row} is_happy={game.is_solved}/>
  if game.is_solved { <Flush row={row}/> }
}

view Plate(plate: Int) {
  is_given = game.board.is_given(plate)
  is_hinted = attention.hint is some(:next_step(step)) and step.move.color_for(plate) is not none

  <g
    id="plate-{plate}"
    class="plate"
    role="button"
    tabindex={if plate == keyboard.cursor { 0 } else { -1 }}
    aria-label={wording.plate_label(game.board, plate)}
    aria-disabled={is_given or game.is_solved}
    transform={plate_transform(game.herd, plate)}
    on.click={controls.use_brush(controls.brush, plate)}
    on.keydown.enter={if not event.repeat { controls.use_brush(controls.brush, plate) }}
    on.keydown={keyboard.hear(event, keyboard.plate_commands)}
    on.focus={keyboard.move_cursor(plate)}
    on.contextmenu.prevent={controls.use_brush(:erase, plate)}
  >
    <rect class="target" x="-32" y="-68" width="64" height="92"/>
    <circle class="focus-ring" cy="-29" r="39"/>
    <g class="mover" style.animation-delay="{ripple_delay_ms(plate)}ms">
      <PlateShape
        color={game.board.plates[plate]}
        is_given={is_given}
        crossed={game.board.crossed_colors(plate)}
        is_hinted={is_hinted}
      />
    </g>
  </g>
}
