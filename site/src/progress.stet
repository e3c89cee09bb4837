// The best result for each puzzle. results.stet keeps it in the browser.
import json { Json }
import ./choice { Choice }
import ./game { Stars }
import ./levels

// The keys are the puzzles' codes.
pub data Progress { best: Map<Text, Stars> = Map() }
Progress is Json

// Reads a save, leaving out any entry that isn't a score. Returns none if it's no save at all.
pub fn Progress.from_text(text: Str) -> Progress? {
  if json.try_decode<Progress>(text) is some(whole) { return whole }

  fields = try json.try_decode<Map<Text, json.RawJson>>(text)
  lenient = json.Options { allow_duplicates: true, keep_deeper_raw: true }
  best = json.parse_with((try fields.get("best")).text(), lenient) catch _ { return none }
  var progress = Progress {}
  for entry in try best.root().as_object() {
    stars = json.try_decode<Stars>(entry.value.json()) else continue
    progress.best[entry.name] = max(progress.stars(entry.name), stars)
  }

  progress
}

pub fn Progress.stars(self, code: Str) -> Stars {
  claim if @best.has(code) { @best.get(code) == result } else { result == 0 }

  @best.get(code) else 0
}

pub fn Progress.record(edit self, solved: Choice, stars: Stars) {
  // There's no end to random and made skies, and nowhere to show their stars, so those aren't kept.
  proved require solved is not (:random(_) | :made(_))
  claim @stars(solved.code()) == max(old @stars(solved.code()), stars)
  claim every other: Text {
    other == solved.code() or @best.get(other) == (old @best).get(other)
  }

  // No result is ever lost by playing again.
  claim every other, earned in old @best { @stars(other) >= earned }

  code = solved.code()
  if stars > @stars(code) { @best[code] = stars }
}

pub fn Progress.level_stars(self) -> Int {
  levels.numbers().sum(number => @stars(Choice.level(number).code()))
}

// The first level that's unsolved, or the first of all if none is.
pub fn Progress.level_to_play(self) -> Choice {
  :level(levels.numbers().first_where(number => @stars(Choice.level(number).code()) == 0) else 1)
}
