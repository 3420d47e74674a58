// Keeps the player's games and places in the browser.
//
// A tab hears late of what other tabs save, so it mustn't write back anything that it has only
// read. Each game and each place has a key of its own, and is written only by the tab that changes
// it.
import fnv
import json { Json }
import storage
import widgets/toasts
import ./levels { Level }
import ./older_saves { OlderSave }
import ./puzzle_ids { HerdNumber, PuzzleId }
import ./saved_games { SavedGame }
import ./save_keys { Key }

// A text that the browser has yet to take, and the one that it's meant to replace.
data Pending { text: Text, replaces: Text? }

pub helper saves(on.outside_change) {
  // This is never written. It stands in for any key that has nothing under it yet.
  live older_text =
    storage.slot("progress", "", from_text: as_it_is, on.outside_change: on.outside_change())

  live older = if @older_text.found is some(text) {
    OlderSave.from_text(text)
  } else {
    OlderSave {}
  }

  live other_tabs = storage.watch("game/", on.outside_change: on.outside_change())
  var pending = Map<Text, Pending>()

  // The checksum of each damaged text that the player is being warned of, by its key's name.
  var damage = Map<Text, Text>()

  pub fn game(id: PuzzleId) -> SavedGame? {
    text = get(:game(id)) else return @older.progress.game(id)
    json.try_decode<SavedGame>(text)
  }

  pub fn save_game(id: PuzzleId, played: SavedGame) {
    claim before set(key, _) { key == :game(id) }

    set(:game(id), json.encode(played))
  }

  pub fn latest() -> PuzzleId {
    level = json.try_decode<Level>(get(:latest_level) else "")
    latest_at(level else @older.progress.latest().level)
  }

  pub fn latest_at(level: Level) -> PuzzleId {
    number = json.try_decode<HerdNumber>(get(:place(level)) else "")
    PuzzleId { level, number: number else @older.progress.latest_at(level).number }
  }

  pub fn visit(id: PuzzleId) {
    // It changes no game, and no other level's place.
    claim before set(key, _) { key == :place(id.level) or key == :latest_level }

    set(:place(id.level), json.encode(id.number))
    set(:latest_level, json.encode(id.level))
  }

  // `opened` is what the player has been given of the herd's saved game.
  pub fn look_for_damage(id: PuzzleId, opened: SavedGame) {
    is_whole = (game(id) else opened) == opened
    if get(:game(id)) is none {
      if not is_whole { report(:older_save) }
    } else if not is_whole or is_unreadable<SavedGame>(:game(id)) {
      report(:game(id))
    }

    // There's no telling which herds this has cost, so it's reported at any of them.
    if @older.is_damaged { report(:older_save) }
    if is_unreadable<Level>(:latest_level) { report(:latest_level) }
    for level in Level.all {
      if is_unreadable<HerdNumber>(:place(level)) { report(:place(level)) }
    }
  }

  // The damage stays where it is, since another tab may be saving over it.
  pub fn end_warning() {
    for name, checksum in replace(edit @damage, Map()) { set(:warned_of(name), checksum) }
  }

  fn is_unreadable<T: Json>(key: Key) -> Bool {
    get(key) is some(text) and json.try_decode<T>(text) is none
  }

  fn report(key: Key) {
    text = get(key) else return
    checksum = "{fnv.hash_32(text)}"
    if get(:warned_of(key.name())) != checksum { @damage[key.name()] = checksum }
  }

  fn get(key: Key) -> Text? {
    stored = Storage.get(:local, key.name())
    if @pending.get(key.name()) is some(write) and write.replaces == stored {
      write.text
    } else {
      stored
    }
  }

  // What the browser refuses is tried again with each later save, until another tab replaces it.
  fn set(key: Key, text: Str) {
    _ = Storage.set(:local, Key.warned_of(key.name()).name(), none)
    @pending[key.name()] = Pending { text, replaces: Storage.get(:local, key.name()) }
    @pending.retain((name, write) => {
      Storage.get(:local, name) == write.replaces and not Storage.set(:local, name, write.text)
    })
  }

  task warn_of_damage {
    run while not @damage.is_empty()

    await warn("Something saved couldn't be read, so a herd may have started afresh.")
    end_warning()
  }

  task warn_of_refusal {
    run while not @pending.is_empty()

    await warn("Your changes couldn't be saved on this device.")
  }
}

fn as_it_is(text: Str) -> Text? { text }

// The warning stays until it's dismissed, or its task is stopped.
fn warn(text: Str) {
  _ = await toasts.show_with_button(text, "OK", kind: :warning, duration: 0s)
}
