// The browser's storage. What it wouldn't save is held here, and lasts as long as the page does.

var unsaved = Map<Text, Text?>()

pub fn get(key: Str) -> Text? {
  if @unsaved.get(key) is some(held) { held } else { Storage.get(:local, key) }
}

// None removes the key. Returns false if the browser wouldn't save the change.
pub fn set(key: Str, text: Text?) -> ignorable Bool {
  is_saved = Storage.set(:local, key, text)
  if is_saved { _ = @unsaved.swap_remove(key) } else { @unsaved[key] = text }
  is_saved
}

// Some of these may have been removed, which `get` tells.
pub fn keys() -> Set<Text> { Set.of(Storage.keys(:local) + @unsaved.keys()) }
