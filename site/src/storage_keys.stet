// The name of everything that the page keeps in the browser's storage.
//
// People's browsers already hold these, so neither a name nor the form of its text may change.
// Stet itself may add an entry that begins with "stet:".

// Each puzzle's best result, such as {"best":{"1":3,"2027-01-10":2}}. results.stet writes it.
//
// This and the sound switch are in Stet's slots. Before a slot saves over text that it couldn't
// read, or read only in part, it copies that to its name with ".unread" or ".replaced" added.
pub const stars = "wrong-way-moon"

// Whether the sound is on, as true or false. sound.stet writes it.
pub const sound = "wrong-way-moon-sound"

// The workshop's draft, as a made sky's code. workshop.stet writes it.
pub const draft = "wrong-way-moon-draft"

// With a puzzle's code after it, that puzzle's unfinished game, such as
// {"moves":["inward","hold"],"is_hinted":false}. kept.stet writes these.
pub const game_prefix = "wrong-way-moon-game/"

// A JSON list of the keys of the daily, random and made skies' games, by which the oldest is found.
// One that was changed later comes earlier. kept.stet writes it.
pub const game_order = "wrong-way-moon-order"

// With a made sky's code after it, that sky's place on the shelf, such as {"number":1}. shelf.stet
// writes these.
pub const shelf_prefix = "wrong-way-moon-sky/"

// No key is of two kinds, so writing one kind never replaces another.
pub proof fn kinds_never_clash(key: Str) {
  claim [
    key == stars,
    key == sound,
    key == draft,
    key.starts_with(game_prefix),
    key == game_order,
    key.starts_with(shelf_prefix),
  ].count(is_of_kind => is_of_kind) <= 1

  // The stars' name is shorter than either prefix. The rest part ways within two letters of their
  // common start, which go "so", "dr", "ga", "or" and "sk".
  at = "wrong-way-moon-".size
  if key.starts_with(game_prefix) { prove key[at] == 'g' }
  if key.starts_with(shelf_prefix) { prove key[at] == 's' and key[at + 1] == 'k' }
}
