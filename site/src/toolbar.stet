import icons { Icon }
import widgets/tooltips
import ./brushes { Brush }
import ./controls
import ./game
import ./plate { PlateShape }
import ./runs { Color }

pub view Toolbar() {
  <div class="toolbar">
    <div class="tray" role="group" aria-label="What pressing a plate does">
      <BrushButton brush={:cycle} label="Cycle through the colors"><CycleIcon/></BrushButton>
      for color in Color.all {
        <BrushButton brush={:paint(color)} label="Paint {color.name}">
          <svg viewBox="-34 -66 68 78" aria-hidden="true"><PlateShape color={color}/></svg>
        </BrushButton>
      }
      <BrushButton brush={:erase} label="Erase"><Icon name={icons.eraser}/></BrushButton>
      <NotesSwitch/>
    </div>
    <div class="tray">
      <Tool label="Undo" is_enabled={game.can_undo} on.use={game.undo()}>
        <Icon name={icons.undo_2}/>
      </Tool>
      <Tool label="Redo" is_enabled={game.can_redo} on.use={game.redo()}>
        <Icon name={icons.redo_2}/>
      </Tool>
      <Tool label="Start over" is_enabled={game.can_start_over} on.use={game.start_over()}>
        <Icon name={icons.rotate_ccw}/>
      </Tool>
    </div>
    <button class="primary" disabled={game.is_solved} on.click={controls.ask_for_hint()}>
      <Icon name={icons.lightbulb}/>"Hint"
    </button>
  </div>
  <tooltips.Tooltips/>
}

view BrushButton(brush: Brush, label: Str, children: view()) {
  <button
    class="plain tool"
    aria-label={label}
    data-tip={label}
    aria-pressed={controls.brush == brush}
    on.click={controls.choose_brush(brush)}
  >
    children()
  </button>
}

view NotesSwitch() {
  <button
    class="plain tool notes"
    role="switch"
    aria-checked={controls.is_noting}
    data-tip="Cross out what you've ruled out"
    on.click={controls.toggle_notes()}
  >
    <Icon name={icons.pencil}/>"Notes"
  </button>
}

view Tool(label: Str, is_enabled: Bool, on.use, children: view()) {
  <button
    class="plain tool"
    aria-label={label}
    data-tip={label}
    disabled={not is_enabled}
    on.click={on.use()}
  >
    children()
  </button>
}

view CycleIcon() {
  <svg class="cycle" viewBox="-16 -16 32 32" aria-hidden="true">
    for turn, color in Color.all key turn {
      <path
        data-color={color.name}
        transform="rotate({turn * 120})"
        d="M -7 -9 A 11.5 11.5 0 0 1 7 -9 m -1.5 -4.5 l 1.5 4.5 l -4.5 1.5"
      />
    }
  </svg>
}
