// A herd's colors as a link carries them, such as "bbrxxgx-xxxrrxrx-xxxbxxx-xxbxxrxx-xgxxbxx".
import ./board { Board }
import ./herd { Herd }
import ./moves { check_keeps, keeps }
import ./runs { Color }

// Each plate is a letter, and there's a hyphen wherever the next plate is on another animal.
spec fn spelling(herd: Herd, plates: [Color?]) -> [u8] {
  last = plates.size - 1
  if last < 0 or last >= herd.spots.size { return [] }
  letter: u8 = match plates[last] {
    some(:red) => 'r'
    some(:gold) => 'g'
    some(:blue) => 'b'
    none => 'x'
  }

  if last == 0 or herd.spots[last - 1].animal == herd.spots[last].animal {
    spelling(herd, plates[..last]) + [letter]
  } else {
    spelling(herd, plates[..last]) + ['-', letter]
  }
}

pub fn write_colors(herd: Herd, plates: [Color?]) -> Text {
  require plates.size == herd.spots.size
  claim result.bytes == spelling(herd, plates)

  var letters = ""
  for plate, color in plates {
    if plate > 0 and herd.spots[plate].animal != herd.spots[plate - 1].animal { letters.push('-') }
    letters.push(letter_for(color))
  }

  letters
}

// This is none unless the letters are just what would be written for some coloring of the herd.
pub fn read_colors(herd: Herd, letters: Str) -> List<Color?>? {
  claim every plates: List<Color?> {
    (result == some(plates))
      == (plates.size == herd.spots.size and letters.bytes == spelling(herd, plates))
  }

  prove every plates: List<Color?> {
    if plates.size == herd.spots.size {
      spelling(herd, plates).filter(is_letter).map(color_for) == plates
    }
  } by {
    spelling_reads_back(herd, plates)
  }

  plates = letters.bytes.filter(is_letter).map(color_for)

  // Writing them out again shows up a stray letter, or a hyphen that's out of place.
  if plates.size != herd.plate_count() or write_colors(herd, plates) != letters { return none }
  some(plates)
}

// The board that a player has after taking the colors of a link to its herd.
pub fn after_link(own: Board, letters: Str) -> Board {
  spec herd = own.puzzle.herd

  // It has the colors that the link was made from, whatever they are and whatever it had before.
  claim every plates: List<Color?> {
    if keeps(own.puzzle.givens, plates) and letters.bytes == spelling(herd, plates) {
      result.plates == plates
    }
  }

  // A link that couldn't have been copied from this herd costs the player no color, and no link
  // costs them a note.
  claim result.plates == own.plates or letters.bytes == spelling(herd, result.plates)
  claim result.puzzle == own.puzzle and identical(result.notes, own.notes)

  var board = own
  if read_colors(own.puzzle.herd, letters) is some(plates) { board.replace_colors(plates) }
  board
}

// A link has to ask just when taking its colors would change or blank one of the player's own.
pub fn must_ask(own: Board, letters: Str) -> Bool {
  claim result == any plate, color in own.plates {
    own.puzzle.givens[plate] is none
      and color is not none
      and after_link(own, letters).plates[plate] != color
  }

  not check_keeps(own.plates, after_link(own, letters).plates)
}

// No two colorings are spelled alike, since the letters give back the plates.
proof fn spelling_reads_back(herd: Herd, plates: [Color?]) {
  claim if plates.size <= herd.spots.size {
    spelling(herd, plates).filter(is_letter).map(color_for) == plates
  }

  if plates.size > 0 { spelling_reads_back(herd, plates[..plates.size - 1]) }
}

fn is_letter(byte: u8) -> Bool { byte != '-' }

table letter_for(color: Color?) -> Ascii {
  some(:red)  => 'r'
  some(:gold) => 'g'
  some(:blue) => 'b'
  none        => 'x'
}

table color_for(letter: u8) -> Color? {
  'r'  => :red
  'g'  => :gold
  'b'  => :blue
  else => none
}
