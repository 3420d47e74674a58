// Keeps the player's games and places in the browser.
//
// A tab hears late of what other tabs save, so it mustn't write back anything that it has only
// read. Each game and each place has a key of its own, and is written only by the tab that changes
// it.
import json
import storage
import widgets/toasts
import ./damage { Damage, save_over }
import ./levels { Level }
import ./older_saves { OlderSave }
import ./places
import ./puzzle_ids { PuzzleId }
import ./save_keys { Key }
import ./saved_games { SavedGame }
import ./stored_texts { StoredTexts }

pub helper saves(on.outside_change) {
  // This is never written. It stands in for any key that has nothing under it yet.
  live older_text =
    storage.slot("progress", "", from_text: as_it_is, on.outside_change: on.outside_change())

  live older = if @older_text.found is some(text) {
    OlderSave.from_text(text)
  } else {
    OlderSave {}
  }

  live other_tabs = storage.watch("game/", on.outside_change: on.outside_change())
  var texts = StoredTexts()
  var damage = Damage()

  pub fn game(id: PuzzleId) -> SavedGame? {
    text = @texts.get(:game(id)) else return @older.progress.game(id)
    json.try_decode<SavedGame>(text)
  }

  pub fn save_game(id: PuzzleId, played: SavedGame) {
    claim before StoredTexts.set(_, key, _) { key == :game(id) }

    save_over(edit @texts, :game(id), json.encode(played))
  }

  pub fn latest() -> PuzzleId { places.latest(@texts, @older.progress) }

  pub fn latest_at(level: Level) -> PuzzleId { places.latest_at(@texts, @older.progress, level) }

  pub fn visit(id: PuzzleId) { places.visit(edit @texts, id) }

  // `opened` is what the player has been given of the herd's saved game.
  pub fn look_for_damage(id: PuzzleId, opened: SavedGame) {
    // A game is damaged if it can't be read, or if some of it didn't fit its herd and was dropped.
    if @texts.get(:game(id)) is some(text) {
      if json.try_decode<SavedGame>(text) != opened { report(:game(id)) }
    } else if @older.progress.game(id) is some(saved) and saved != opened {
      report(:older_save)
    }

    // There's no telling which herds these have cost, so they're reported at any of them.
    if @older.is_damaged { report(:older_save) }
    for key in places.damaged_keys(@texts) { report(key) }
  }

  pub fn end_warning() { @damage.end_warning(edit @texts) }

  fn report(key: Key) { @damage.report(@texts, key) }

  task warn_of_damage {
    run while @damage.needs_warning()

    await warn("Something saved couldn't be read, so a herd may have started afresh.")
    end_warning()
  }

  task warn_of_refusal {
    run while @texts.has_refused()

    await warn("Your changes couldn't be saved on this device.")
  }
}

fn as_it_is(text: Str) -> Text? { text }

// The warning stays until it's dismissed, or its task is stopped.
fn warn(text: Str) {
  _ = await toasts.show_with_button(text, "OK", kind: :warning, duration: 0s)
}
