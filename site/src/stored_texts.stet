// The browser's storage as one tab sees it. What the browser refuses to take is kept here, and is
// read as if it had been saved.
import ./save_keys { Key }

// A text that the browser has yet to take, and the one that it's meant to replace.
data Pending { text: Text, replaces: Text? }

pub type StoredTexts { pending: Map<Text, Pending> = Map() }

pub fn StoredTexts.new() -> StoredTexts { StoredTexts {} }

pub fn StoredTexts.has_refused(self) -> Bool { not @pending.is_empty() }

pub fn StoredTexts.get(self, key: Key) -> Text? {
  claim every browser: Map<Text, Text> {
    if browser_has(browser) { result == seen(self, browser, key.name()) }
  }

  stored = Storage.get(:local, key.name())
  if @pending.get(key.name()) is some(write) and write.replaces == stored {
    write.text
  } else {
    stored
  }
}

// What the browser refuses is tried again with each later save, until another tab replaces it.
pub fn StoredTexts.set(edit self, key: Key, text: Str) {
  // Whatever the browser takes or refuses, the tab then sees this text, and the others as before.
  claim every before: Map<Text, Text> {
    every after: Map<Text, Text> {
      if browser_has(before) and browser_takes(before, after) {
        every name: Text {
          seen(self, after, name)
            == if name == key.name() { text } else { seen(old self, before, name) }
        }
      }
    }
  }

  // The browser is always asked to take it, unless another tab gets in between.
  claim every before: Map<Text, Text> {
    if browser_has(before) { Storage.set(:local, key.name(), text) called }
  }

  @pending[key.name()] = Pending { text, replaces: Storage.get(:local, key.name()) }
  tries = replace(edit @pending, Map())
  for name, write in tries {
    // Each write that has been tried, and that no other tab had replaced, is taken or kept.
    invariant every before: Map<Text, Text> {
      if browser_has(before) {
        tries[key.name()].replaces == before.get(key.name()) and every other: Text {
          if tries.get(other) is some(tried)
              and not _rest.has(other)
              and tried.replaces == before.get(other) {
            if is_taken(other) {
              Storage.set(:local, other, tried.text) returned true and not @pending.has(other)
            } else {
              Storage.set(:local, other, tried.text) called and @pending.get(other) == tried
            }
          } else {
            not is_taken(other) and not @pending.has(other)
          }
        }
      }
    }

    if Storage.get(:local, name) == write.replaces and not Storage.set(:local, name, write.text) {
      @pending[name] = write
    }
  }
}

// This takes no room, so it's never tried again.
pub fn remove(key: Key) {
  claim before Storage.set(_, name, _) { name == key.name() }

  _ = Storage.set(:local, key.name(), none)
}

// In the claims, a Map from names to texts stands for the browser's storage. This is what a tab
// reads there.
spec fn seen(texts: StoredTexts, browser: Map<Text, Text>, name: Text) -> Text? {
  write = texts.pending.get(name) else return browser.get(name)
  if write.replaces == browser.get(name) { write.text } else { browser.get(name) }
}

// Each text that the browser has given the function is the one in the Map.
spec fn browser_has(browser: Map<Text, Text>) -> Bool {
  every Storage.get(area, name) returned text { area != :local or text == browser.get(name) }
}

// `after` has each text that the browser has taken from the function, and is otherwise `before`.
spec fn browser_takes(before: Map<Text, Text>, after: Map<Text, Text>) -> Bool {
  (every Storage.set(area, name, text) returned took {
    if area == :local and took { after.get(name) == text }
  }) and every name: Text { is_taken(name) or after.get(name) == before.get(name) }
}

spec fn is_taken(name: Text) -> Bool { Storage.set(:local, name) returned true }
