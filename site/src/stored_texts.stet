// The browser's storage as one tab sees it. What the browser refuses to take is kept here, and is
// read as if it had been saved.
import ./save_keys { Key }

// A text that the browser has yet to take, and the one that it's meant to replace.
data Pending { text: Text, replaces: Text? }

pub type StoredTexts { pending: Map<Text, Pending> = Map() }

pub fn StoredTexts.new() -> StoredTexts { StoredTexts {} }

pub fn StoredTexts.has_refused(self) -> Bool { not @pending.is_empty() }

pub fn StoredTexts.get(self, key: Key) -> Text? {
  stored = Storage.get(:local, key.name())
  if @pending.get(key.name()) is some(write) and write.replaces == stored {
    write.text
  } else {
    stored
  }
}

// What the browser refuses is tried again with each later save, until another tab replaces it.
pub fn StoredTexts.set(edit self, key: Key, text: Str) {
  @pending[key.name()] = Pending { text, replaces: Storage.get(:local, key.name()) }
  @pending.retain((name, write) => {
    Storage.get(:local, name) == write.replaces and not Storage.set(:local, name, write.text)
  })
}

// This takes no room, so it's never tried again.
pub fn remove(key: Key) { _ = Storage.set(:local, key.name(), none) }
