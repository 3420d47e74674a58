// The line between two plates that stand side by side. A pair that has no mark only gets one when
// there's something to point out, and its sign is crossed through.
import ./geometry { mark_center, plate_base, plate_tip }
import ./herd { Herd, Pair }

pub view Mark(herd: Herd, pair: Pair, tone: Literal = "calm") {
  top = plate_base(herd, pair.upper).moved(0.0, 3.0)
  bottom = plate_tip(herd, pair.lower)

  <g
    class={tone}
    class.mark={pair.is_marked}
    class.no-mark={not pair.is_marked}
    data-plates="{pair.upper} {pair.lower}"
  >
    <path class="casing" d="M {top.text()} L {bottom.text()}"/>
    <path class="line" d="M {top.text()} L {bottom.text()}"/>
    <g transform="translate({mark_center(herd, pair).text()})">
      <Sign is_marked={pair.is_marked}/>
    </g>
  </g>
}

pub view Sign(is_marked: Bool) {
  <circle r="14"/>
  <path class="sign" d="M -6 -3.5 h 12 M -6 3.5 h 12"/>
  if not is_marked { <path class="sign" d="M 4 -8 L -4 8"/> }
}
