// Keeps the player's games and places in the browser.
//
// A tab hears late of what other tabs save, so it mustn't write back anything that it has only
// read. Each game and each place has a key of its own, and is written only by the tab that changes
// it.
import json
import storage
import widgets/toasts
import ./levels { Level }
import ./progress { Game, HerdNumber, Key, Progress, PuzzleId }

// A text that the browser has yet to take, and the one that it's meant to replace.
data Pending { text: Text, replaces: Text? }

pub helper saves(on.outside_change) {
  // This is never written. It stands in for any key that has nothing under it yet.
  live older = storage.slot("progress", Progress {}, on.outside_change: on.outside_change())
  live other_tabs = storage.watch("game/", on.outside_change: on.outside_change())
  var pending = Map<Text, Pending>()

  pub fn game(id: PuzzleId) -> Game? {
    text = get(:game(id)) else return @older.value.game(id)
    json.try_decode<Game>(text)
  }

  pub fn save_game(id: PuzzleId, played: Game) { set(:game(id), json.encode(played)) }

  pub fn latest() -> PuzzleId {
    level = json.try_decode<Level>(get(:latest_level) else "")
    latest_at(level else @older.value.latest().level)
  }

  pub fn latest_at(level: Level) -> PuzzleId {
    number = json.try_decode<HerdNumber>(get(:place(level)) else "")
    PuzzleId { level, number: number else @older.value.latest_at(level).number }
  }

  pub fn visit(id: PuzzleId) {
    set(:place(id.level), json.encode(id.number))
    set(:latest_level, json.encode(id.level))
  }

  fn get(key: Key) -> Text? {
    stored = Storage.get(:local, key.name())
    if @pending.get(key.name()) is some(write) and write.replaces == stored {
      write.text
    } else {
      stored
    }
  }

  // What the browser refuses is tried again with each later save, until another tab replaces it.
  fn set(key: Key, text: Str) {
    @pending[key.name()] = Pending { text, replaces: Storage.get(:local, key.name()) }
    @pending.retain((name, write) => {
      Storage.get(:local, name) == write.replaces and not Storage.set(:local, name, write.text)
    })
  }

  task warn_of_refusal {
    run while not @pending.is_empty()

    await warn("Your changes couldn't be saved on this device.")
  }
}

// The warning stays until it's dismissed, or its task is stopped.
fn warn(text: Str) {
  _ = await toasts.show_with_button(text, "OK", kind: :warning, duration: 0s)
}
