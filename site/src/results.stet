// The player's stars, as the browser keeps them. Every tab sees the same ones.
import storage
import ./choice { Choice }
import ./game { Stars }
import ./progress { Progress }
import ./storage_keys

live saved = storage.slot(storage_keys.stars, Progress {}, from_text: Progress.from_text)
pub live progress = @saved.value

// A random or made sky's result isn't kept.
pub fn save(solved: Choice, stars: Stars) {
  if solved is :random(_) | :made(_) { return }
  @saved.change(it => it.record(solved, stars))
}
