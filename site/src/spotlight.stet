// What's drawn on the herd to point things out.
import ./attention
import ./controls
import ./deductions { Deduction }
import ./game
import ./geometry { plate_base, plate_center }
import ./plate { RunShape }
import ./runs { Run }
import ./standings { standing_of }
import ./wording

pub live shown_standing = attention.shown_run.map(run => standing_of(game.board, run))

// The glows that go behind one animal's plates.
pub view Bands(row: Int) {
  <BandsAt homes={game.repeated_homes} row={row} kind="repeat"/>
  if @shown_standing is some(standing) and standing.status != :unused {
    <BandsAt homes={standing.homes} row={row} kind="found"/>
  }
  if attention.hint is some(:next_step(deduction)) {
    match deduction.move {
      :place_run(home, _) => <BandsAt homes={[home]} row={row} kind="only-home"/>
      :color_plate(_, _) => <BandsAt homes={twins_in(deduction)} row={row} kind="found"/>
    }
  }
}

// Two reasons can point to the same run, which still gets just one glow.
fn twins_in(deduction: Deduction) -> List<Int> {
  var twins = List<Int>()
  for reason in deduction.reasons {
    twin = reason.twin(game.herd, game.board.plates) else continue
    if not twins.has(twin) { twins.push(twin) }
  }

  twins
}

view BandsAt(homes: [Int], row: Int, kind: Literal) {
  for index, home in homes if game.herd.spots[home].animal == row key index {
    <Band home={home} kind={kind}/>
  }
}

// A glow behind the three plates of a home.
view Band(home: Int, kind: Literal) {
  points = [home, home + 1, home + 2].map(plate => plate_center(game.herd, plate).text())

  <polyline class="band {kind}" data-home={home} points={points.join(" ")}/>
}

// A small copy of a run under the middle plate of a home where it could go, which puts it there,
// crosses that home out or restores it.
pub view Tag(run: Run, home: Int, is_crossed: Bool) {
  // The tag goes away once its run is put down, so the focus needs somewhere to go.
  fn press() {
    if controls.press_tag(:place_run(home, run)) { Window.focus("plate-{home + 1}") }
  }

  <g
    id="tag-{home}"
    class="tag"
    data-home={home}
    role="button"
    tabindex="0"
    aria-label={wording.tag_label(game.herd, run, home, is_crossed, controls.is_noting)}
    on.click={press()}
    on.keydown.enter={if not event.repeat { press() }}
    on.keydown.space.prevent={if not event.repeat { press() }}
  >
    <Band home={home} kind="preview"/>
    <TagShape run={run} home={home} is_crossed={is_crossed}/>
  </g>
}

// A tag's picture, which a hint also draws where there's nothing to press.
pub view TagShape(run: Run, home: Int, is_crossed: Bool = false) {
  <g
    class="tag-shape"
    class.struck={is_crossed}
    transform="translate({plate_base(game.herd, home + 1).moved(0.0, 22.0).text()})"
  >
    <rect class="target" x="-33" y="-18" width="66" height="56"/>
    <path
      class="tag-face"
      d="M -22 -14 H -7 L 0 -22 L 7 -14 H 22 q 9 0 9 9 v 12 q 0 9 -9 9 H -22 q -9 0 -9 -9 v -12 q 0 -9 9 -9 Z"
    />
    <g class="run" transform="translate(0 9) scale(0.28)"><RunShape run={run}/></g>
    if is_crossed { <path class="cross" d="M -25 -9 L 25 11 M -25 11 L 25 -9"/> }
  </g>
}
