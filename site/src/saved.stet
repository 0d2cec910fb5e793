// What the browser remembers from one visit to the next.
import storage
import ./rules/party { Stars }
import ./rules/progress { Progress }

live progress_slot = storage.slot("gifts-got-loose.progress", Progress())

pub live progress = @progress_slot.value

pub fn record_stars(code: Str, stars: Stars) { @progress_slot.change(it => it.record(code, stars)) }
