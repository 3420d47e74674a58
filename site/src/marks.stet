// The line between two plates that stand side by side.
import ./geometry { plate_base, plate_height }
import ./herd { Herd, Pair }

pub view Mark(herd: Herd, pair: Pair) {
  top = plate_base(herd, pair.upper).moved(0.0, 3.0)
  bottom = plate_base(herd, pair.lower).moved(0.0, -plate_height)

  <g class="mark" data-plates="{pair.upper} {pair.lower}">
    <path class="casing" d="M {top.text()} L {bottom.text()}"/>
    <path class="line" d="M {top.text()} L {bottom.text()}"/>
    <g transform="translate({top.halfway_to(bottom).moved(0.0, 8.0).text()})">
      <circle r="14"/>
      <path class="sign" d="M -6 -3.5 h 12 M -6 3.5 h 12"/>
    </g>
  </g>
}
