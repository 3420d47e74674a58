// Keeps the player's games and places in the browser, and warns them if that goes wrong.
//
// A tab hears late of what other tabs save, so it mustn't write back anything that it has only
// read. Each game and each place has a key of its own, and is written only by the tab that changes
// it.
import json
import storage
import widgets/toasts
import ./damage { Damage, save_over }
import ./levels { Level }
import ./older_saves { OlderSave }
import ./places
import ./puzzle_ids { PuzzleId }
import ./save_keys { Key, game_prefix, older_name }
import ./saved_games { SavedGame }
import ./stored_texts { StoredTexts }

pub helper saves(on.outside_change) {
  var texts = StoredTexts()
  var damage = Damage()
  live older = older_save(on.outside_change: on.outside_change())

  // A watch listens just by being declared, so nothing reads this.
  live _watch = storage.watch(game_prefix, on.outside_change: on.outside_change())

  // The older save stands in for a herd that has no game of its own yet.
  pub fn game(id: PuzzleId) -> SavedGame? {
    text = @texts.get(:game(id)) else return @older.save.progress.game(id)
    json.try_decode<SavedGame>(text)
  }

  pub fn save_game(id: PuzzleId, played: SavedGame) {
    claim before StoredTexts.set(_, key, _) { key == :game(id) }

    save_over(edit @texts, :game(id), json.encode(played))
  }

  pub fn latest() -> PuzzleId { places.latest(@texts, @older.save.progress) }

  pub fn latest_at(level: Level) -> PuzzleId {
    places.latest_at(@texts, @older.save.progress, level)
  }

  pub fn visit(id: PuzzleId) { places.visit(edit @texts, id) }

  // `opened` is what the player has been given of the herd's saved game.
  pub fn look_for_damage(id: PuzzleId, opened: SavedGame) {
    // A game is damaged if it can't be read, or if some of it didn't fit its herd and was dropped.
    if @texts.get(:game(id)) is some(text) {
      if json.try_decode<SavedGame>(text) != opened { report(:game(id), text) }
    } else if @older.save.progress.game(id) is some(saved) and saved != opened {
      report(:older_save, @older.text)
    }

    // There's no telling which herds these have cost, so they're reported at any of them.
    if @older.save.is_damaged { report(:older_save, @older.text) }
    for key in places.damaged_keys(@texts) { report(key, @texts.get(key)) }
  }

  fn report(key: Key, damaged: Str?) {
    if damaged is some(text) { @damage.report(@texts, key, text) }
  }

  pub fn end_damage_warning() { @damage.end_warning(edit @texts) }

  task warn_of_damage {
    run while @damage.needs_warning()

    await warn("Something saved couldn't be read, so a herd may have started afresh.")
    end_damage_warning()
  }

  task warn_of_refusal {
    run while @texts.has_refused()

    await warn("Your changes couldn't be saved on this device.")
  }
}

// What older versions of the page saved, as any tab that still runs one leaves it. It's never
// written, and it's only parsed when it changes.
helper older_save(on.outside_change) {
  live slot =
    storage.slot(older_name, "", from_text: as_it_is, on.outside_change: on.outside_change())

  pub live text = @slot.found
  pub live save = if @text is some(found) { OlderSave.from_text(found) } else { OlderSave {} }
}

fn as_it_is(text: Str) -> Text? { text }

// The warning stays until it's dismissed, or its task is stopped.
fn warn(text: Str) {
  _ = await toasts.show_with_button(text, "OK", kind: :warning, duration: 0s)
}
