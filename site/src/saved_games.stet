// What's saved of a herd. Its puzzle is made again from its id, so only the colors and notes are
// kept.
import json { Json }
import ./moves { Move }
import ./runs { Color }

pub data SavedGame { plates: List<Color?>, notes: Set<Move> }
SavedGame is Json { is_saved = true }
