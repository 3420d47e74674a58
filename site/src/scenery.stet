// The dusk sky and the hills behind the page's heading.

const tree_ferns = [(590, 0.8), (630, 0.55), (985, 0.7), (1500, 0.55), (1560, 0.75)]

pub view Scenery() {
  <svg viewBox="0 0 1600 170" preserveAspectRatio="xMidYMax slice" aria-hidden="true">
    <circle class="sun" cx="742" cy="104" r="40"/>
    <path class="smoke" d="M 850 50 q -14 -14 4 -22 t 22 -16 t 40 -8"/>
    <path
      class="peaks"
      d="M 0 120 L 110 96 L 230 122 L 380 100 L 520 126 L 640 104 L 740 128 L 790 106 L 836 56 l 10 5 l 9 -4 l 9 2 L 930 116 L 1040 98 L 1180 124 L 1330 94 L 1470 120 L 1600 102 V 170 H 0 Z"
    />
    <path class="hills" d="M 0 132 Q 200 112 420 136 T 840 134 T 1240 132 T 1600 128 V 170 H 0 Z"/>
    for (x, size) in tree_ferns key x {
      <g class="fern" transform="translate({x} 152) scale({size})">
        <path class="trunk" d="M 0 0 Q 4 -24 0 -46"/>
        for angle in [-105, -70, -35, 0, 35, 70, 105] {
          <path transform="translate(0 -46) rotate({angle})" d="M 0 0 Q -8 -16 0 -30 Q 6 -16 0 0"/>
        }
      </g>
    }
    <path class="ground" d="M 0 148 Q 300 136 620 150 T 1200 148 T 1600 146 V 171 H 0 Z"/>
  </svg>
}
