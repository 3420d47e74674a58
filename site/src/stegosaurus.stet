// An animal's body, which is drawn over the bases of its plates.
import ./geometry { animal_origin, back_length, body_outline }
import ./herd { Herd }

pub view Stegosaurus(herd: Herd, row: Int, is_happy: Bool) {
  animal = herd.animals[row]
  length = back_length(animal)

  <g
    class="animal hide-{row % 3}"
    style.--row={row}
    transform="translate({animal_origin(herd, row).text()})"
  >
    <ellipse class="shadow" cx={length * 0.5} cy="108" rx={length * 0.42} ry="9"/>
    <Fern x={-76.0}/>
    <Fern x={length + 70.0}/>
    <g class="far">
      <Leg x={length * 0.27 + 34.0}/>
      <Leg x={length * 0.68 + 34.0}/>
    </g>
    <path
      class="spikes"
      transform="translate({length} 0)"
      d="M 48 40 L 54 0 L 62 38 Z M 66 38 L 80 -4 L 79 34 Z M 82 34 L 106 -2 L 93 28 Z"
    />
    <path class="body" d={body_outline(animal)}/>
    <path
      class="belly"
      d="M {length * 0.2} 70 Q {length * 0.52} 108 {length * 0.82} 70 Q {length * 0.52} 82 {length * 0.2} 70 Z"
    />
    <Leg x={length * 0.27}/>
    <Leg x={length * 0.68}/>
    <Head is_happy={is_happy}/>
  </g>
}

view Fern(x: F64) {
  <g class="fern" transform="translate({x} 112)">
    for angle in [-64, -32, 0, 32, 64] {
      <path transform="rotate({angle})" d="M 0 0 Q -7 -16 0 -29 Q 6 -16 0 0"/>
    }
  </g>
}

view Leg(x: F64) {
  <g transform="translate({x} 0)">
    <path
      class="body"
      d="M -23 52 C -27 72 -15 84 -16 98 Q -24 109 -13 109 H 11 Q 17 109 17 102 C 16 86 28 72 24 52"
    />
    <path class="toes" d="M -16 106 h 3 m 6 0 h 3 m 6 0 h 3"/>
  </g>
}

view Head(is_happy: Bool) {
  <g class.nodding={is_happy}>
    <path
      class="body"
      d="M -38 37 C -48 26 -72 26 -82 40 C -98 44 -103 56 -97 65 C -90 76 -56 78 -38 67"
    />
    <circle class="cheek" cx="-56" cy="59" r="6.5"/>
    if is_happy {
      <path class="smile" d="M -72 47 q 6 -9 12 0"/>
    } else {
      <g class="eye">
        <circle cx="-66" cy="45" r="5.5"/>
        <circle class="glint" cx="-67.8" cy="43" r="1.9"/>
      </g>
    }
    <path class="smile" d="M -96 62 Q -80 68 -69 61 M -90 51 h 0.5"/>
  </g>
}
