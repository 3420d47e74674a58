// All twenty-seven runs, each with a little map of the herd that shows where it is or could go.
import ./attention
import ./game
import ./herd { Spot }
import ./plate { RunShape }
import ./standings { Standing }
import ./wording

const map_step = 10

pub view Checklist() {
  <section class="panel" class.solved={game.is_solved} aria-labelledby="checklist-title">
    <header>
      <h2 id="checklist-title">"Runs"</h2>
      <progress
        max={game.standings.size}
        value={game.placed_count}
        aria-label="Runs placed"
      ></progress>
      <span class="tally">"{game.placed_count} of {game.standings.size} placed"</span>
    </header>
    <ul>
      for standing in game.standings { <li><Entry standing={standing}/></li> }
    </ul>
  </section>
}

view Entry(standing: Standing) {
  // A press by keyboard counts no clicks. It leads to the tags, which are many tab stops away.
  fn choose(press: PointerEvent) {
    attention.toggle_run(standing.run)
    if press.click_count == 0
        and attention.chosen_run is not none
        and standing.tags.first() is some(home) {
      Window.focus("tag-{home}")
    }
  }

  <button
    class="plain entry"
    data-run={standing.run.name()}
    data-status={standing.status.name}
    aria-label={wording.standing_label(standing)}
    aria-pressed={attention.chosen_run == standing.run}
    on.click={choose(event)}
    on.pointerenter={if not event.touch { attention.preview_run(standing.run) }}
    on.pointerleave={attention.preview_run(none)}
  >
    <svg class="run" viewBox="-96 -66 192 76" aria-hidden="true">
      <RunShape run={standing.run}/>
    </svg>
    <span class="count">
      match standing.status {
        :unused | :stranded | :crossed_out => "{standing.homes.size}"
        :placed => "✓"
        :repeated => "×{standing.homes.size}"
      }
    </span>
    <HomeMap lit={standing.homes}/>
  </button>
}

// There's a dot for each home in the herd, and a row of them for each animal.
view HomeMap(lit: [Int]) {
  live spots = game.herd.homes.map(home => game.herd.spots[home])
  live columns = (@spots.map(spot => spot.column).max() else 0) + 1

  <svg
    class="map"
    viewBox="{-map_step / 2} {-map_step / 2} {@columns * map_step} {game.herd.animals.size * map_step}"
    aria-hidden="true"
  >
    <path class="dots" d={@spots.map(dot).join(" ")}/>
    for home in lit {
      <path class="lit" data-home={home} d={dot(game.herd.spots[home])}/>
    }
  </svg>
}

// A line of no length, which its round ends turn into a dot.
fn dot(spot: Spot) -> Text { "M {spot.column * map_step} {spot.animal * map_step} h 0" }
