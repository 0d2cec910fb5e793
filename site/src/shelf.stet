// The browser's storage. What it wouldn't save is held here, and lasts as long as the page does, or
// until another page saves something later under that key.

data Held { text: Text?, in_place_of: Text? }

var unsaved = Map<Text, Held>()

pub fn get(key: Str) -> Text? {
  saved = Storage.get(:local, key)
  if @unsaved.get(key) is some(held) and held.in_place_of == saved { held.text } else { saved }
}

// None removes the key. Returns false if the browser wouldn't save the change.
pub fn set(key: Str, text: Text?) -> ignorable Bool {
  is_saved = Storage.set(:local, key, text)
  if is_saved {
    _ = @unsaved.swap_remove(key)
  } else {
    @unsaved[key] = Held { text, in_place_of: Storage.get(:local, key) }
  }

  is_saved
}

// Those that the browser has, in order. Some of these may have been removed, which `get` tells.
pub fn saved_keys() -> List<Text> { Storage.keys(:local) }

// The same, and then any that are only held here.
pub fn keys() -> List<Text> {
  saved = saved_keys()
  saved + @unsaved.keys().filter(key => not saved.has(key))
}
