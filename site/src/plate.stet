// One plate, standing on the origin. Each color has an emblem too, for anyone who can't tell the
// colors apart.
import ./runs { Color, Run }

pub const plate_outline =
  "M -17 8 L -28 -24 Q -30 -31 -25 -36 L -5 -60 Q 0 -65 5 -60 L 25 -36 Q 30 -31 28 -24 L 17 8 Z"

table emblem(color: Color) -> Str {
  :red  => "M -9 -29 a 9 9 0 1 0 18 0 a 9 9 0 1 0 -18 0 Z"
  :gold => "M 0 -43 L 4 -33 L 13 -29 L 4 -25 L 0 -15 L -4 -25 L -13 -29 L -4 -33 Z"
  :blue => "M -13 -38 q 6.5 -6 13 0 t 13 0 v 6 q -6.5 6 -13 0 t -13 0 Z m 0 12 q 6.5 -6 13 0 t 13 0 v 6 q -6.5 6 -13 0 t -13 0 Z"
}

pub view PlateShape(
  color: Color?,
  is_given: Bool = false,
  crossed: [Color] = [],
  is_hinted: Bool = false,
) {
  <g
    class="shape"
    class.given={is_given}
    class.noted={not crossed.is_empty()}
    data-color={color.map(it => it.name) else "blank"}
  >
    <path class="face" d={plate_outline}/>
    <path class="shine" d="M 0 8 L -16 8 L -26 -25 Q -28 -30 -24 -34 L -4 -58 Q -2 -60 0 -60 Z"/>
    if color is some(shown) { <path class="emblem" d={emblem(shown)}/> }
    for noted in crossed {
      <g transform={note_transform(crossed, noted, is_hinted)}><Note color={noted}/></g>
    }
  </g>
}

// One note fills its plate, and two share it. They move aside for a color that a hint suggests.
pub fn note_transform(crossed: [Color], color: Color, is_hinted: Bool = false) -> Str {
  is_first = color == crossed[0]
  if is_hinted {
    return if is_first { "translate(-21 -51) scale(0.85)" } else { "translate(21 -51) scale(0.85)" }
  }

  if crossed.size == 1 { return "translate(0 -27) scale(1.5)" }
  if is_first { "translate(0 -42) scale(1.08)" } else { "translate(0 -15) scale(1.08)" }
}

// A color that's crossed out is its emblem with a line through it.
view Note(color: Color) {
  <g class="note" data-color={color.name}>
    <g transform="translate(0 29)"><path class="crossed" d={emblem(color)}/></g>
    <path class="slash" d="M -12 11 L 12 -11"/>
  </g>
}

// Three plates in a row, with the middle one on the origin.
pub view RunShape(run: Run) {
  for step, color in run.colors() key step {
    <g transform="translate({(step - 1) * 64} 0)"><PlateShape color={color}/></g>
  }
}
