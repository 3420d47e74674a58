// The line between two plates that stand side by side. A pair that has no mark only gets one when
// there's something to point out, and its sign is crossed through.
import ./geometry { plate_base, plate_height }
import ./herd { Herd, Pair }

pub view Mark(herd: Herd, pair: Pair, is_broken: Bool = false) {
  top = plate_base(herd, pair.upper).moved(0.0, 3.0)
  bottom = plate_base(herd, pair.lower).moved(0.0, -plate_height)

  <g
    class={if pair.is_marked { "mark" } else { "no-mark" }}
    class.broken={is_broken}
    data-plates="{pair.upper} {pair.lower}"
  >
    <path class="casing" d="M {top.text()} L {bottom.text()}"/>
    <path class="line" d="M {top.text()} L {bottom.text()}"/>
    <g transform="translate({top.halfway_to(bottom).moved(0.0, 8.0).text()})">
      <circle r="14"/>
      <path class="sign" d="M -6 -3.5 h 12 M -6 3.5 h 12"/>
      if not pair.is_marked { <path class="sign" d="M 4 -8 L -4 8"/> }
    </g>
  </g>
}
