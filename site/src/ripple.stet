// When the herd is solved, each plate's color washes down over the body in a wave from head to
// tail.
import ./game
import ./geometry { animal_origin, body_outline, plate_base }
import ./runs { Color }

// How long the wave takes to reach a plate. Each animal follows a little behind the one above.
pub fn ripple_delay_ms(plate: Int) -> Int {
  spot = game.herd.spots[plate]
  spot.column * 120 + spot.animal * 200
}

pub view FlushGradients() {
  <defs>
    for color in Color.all {
      <radialGradient id="flush-{color.name}" data-color={color.name}>
        <stop offset="0.45"/>
        <stop offset="1" stop-opacity="0"/>
      </radialGradient>
    }
  </defs>
}

pub view Flush(row: Int) {
  <clipPath id="body-{row}">
    <path
      d={body_outline(game.herd.animals[row])}
      transform="translate({animal_origin(game.herd, row).text()})"
    />
  </clipPath>
  <g clip-path="url(#body-{row})">
    for plate, color in game.board.plates if game.herd.spots[plate].animal == row key plate {
      base = plate_base(game.herd, plate)
      <ellipse
        class="flush"
        data-color={color.map(it => it.name)}
        style.animation-delay="{ripple_delay_ms(plate)}ms"
        cx={base.x}
        cy={base.y}
        rx="50"
        ry="74"
      />
    }
  </g>
}
