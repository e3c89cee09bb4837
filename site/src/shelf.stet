// The saved skies, which the browser keeps.
//
// Each has a key of its own, which spells out the sky. So neither damage to one nor a tab that
// writes it can touch another, and a sky outlasts damage to what's stored under its key.
import json { Json }
import ./draft { Draft }
import ./handmade { Handmade }
import ./storage_keys

// A later save has a higher number.
data Entry { number: u32 }
Entry is Json { is_saved = true }

pub const limit = 24

pub type Outcome = saved | shelf_full | storage_full

// These are as they were last read, newest first.
pub var skies: List<Handmade> = []

fn key_of(made: Handmade) -> Text { "{storage_keys.shelf_prefix}{made.draft.code()}" }

pub fn read_again() {
  found = Storage.keys(:local).filter_map(key => sky_under(key, @skies))
  @skies = found.map(made => (number_of(made), made)).sorted_by(pair => -pair.0).map(pair => pair.1)
}

// Solving a whole shelf can take a quarter of a second, so a sky that's known isn't solved again.
fn sky_under(key: Str, known: [Handmade]) -> Handmade? {
  claim every made: Handmade {
    (result == some(made))
      == (key.strip_prefix(storage_keys.shelf_prefix) is some(code)
        and made.draft.is_spelled_by(code.bytes))
  } by {
    handmade.is_settled_by_draft(made)
  }

  spelled = try Draft.from_code(try key.strip_prefix(storage_keys.shelf_prefix))
  known.first_where(made => made.draft == spelled) else Handmade.of(spelled)
}

// A damaged entry counts as the oldest.
fn number_of(made: Handmade) -> Int {
  json.try_decode<Entry>(Storage.get(:local, key_of(made)) else "")?.number else 0
}

pub fn save(made: Handmade) -> Outcome {
  // It writes only this sky, and removes nothing to make room.
  claim before Storage.set(_, key, text) { key == key_of(made) and text is not none }
  claim if result == :saved { Storage.set returned true }

  read_again()
  if @skies.size >= limit and not @skies.has(made) { return :shelf_full }
  newest = @skies.first().map(number_of) else 0
  entry = Entry { number: u32.of(newest + 1) else u32.max_value() }
  if Storage.set(:local, key_of(made), json.encode(entry)) { :saved } else { :storage_full }
}

pub fn remove(made: Handmade) {
  claim before Storage.set(_, key, _) { key == key_of(made) }

  _ = Storage.set(:local, key_of(made), none)
  read_again()
}
