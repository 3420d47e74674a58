// Chooses the level, and which of its herds to play.
import icons { Icon }
import widgets/tabs
import ./game
import ./levels { Level }
import ./navigation

pub view Picker() {
  <nav aria-label="Puzzles">
    <tabs.Tabs
      id="levels"
      aria-label="Level"
      items={Level.all}
      selected={game.puzzle_id.level}
      on.select={navigation.open_level(value)}
    >
      view label(level) { {level.title} }
    </tabs.Tabs>
    <div class="stepper">
      <Step steps={-1} label="Previous herd"><Icon name={icons.chevron_left}/></Step>
      <span class="herd-number">"Herd {game.puzzle_id.number}"</span>
      <Step steps={1} label="Following herd"><Icon name={icons.chevron_right}/></Step>
    </div>
  </nav>
}

view Step(steps: Int, label: Str, children: view()) {
  <button
    class="ghost icon"
    aria-label={label}
    disabled={game.puzzle_id.moved(steps) is none}
    on.click={navigation.move_on(steps)}
  >
    children()
  </button>
}
