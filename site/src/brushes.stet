// What pressing a plate does to it.
import ./runs { Color }

pub type Brush = cycle | paint(Color) | erase

// Painting a plate with the color that it already has clears it, so a slip takes one press to mend.
pub fn Brush.recolor(self, color: Color?) -> Color? {
  match self {
    :cycle => next_in_cycle(color)
    :paint(own) => if color == own { none } else { own }
    :erase => none
  }
}

table next_in_cycle(color: Color?) -> Color? {
  none        => :red
  some(:red)  => :gold
  some(:gold) => :blue
  some(:blue) => none
}
