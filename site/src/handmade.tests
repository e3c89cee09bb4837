import random
import ./helpers { drafted }
import ./sky { Move }
import ./words

fn judged(text: Str) -> Text { words.verdict(verdict(drafted(text))) }

test judged {
  "............ <........... ............ ............"              => "Mark at least two moons"
  "o........... *........... ............ ............"              => "Mark at least two moons"
  "A........... <........... o........... ............"              => "Mark at least two moons"
  "A........... *........... ............ ............"              => "Already an eclipse"
  "...........A ...<.......B ............ ............"              => "Already an eclipse"
  "............ <........... ............ A.B........."              => "No eclipse within 8 turns"
  ".A.......... *........... ............ ............"              => "Par 3, 3 ways"
  "..........A. *........... ............ ............"              => "Par 1, 1 way"
  "...A........ ...<.......B ............ ............"              => "Par 3, 3 ways"
  "...A........ ...*.......B ............ ............"              => "Par 4, 2 ways"
  "............ ...A........ ...<.......B ............ ............" => "Par 4, 13 ways"
}

// Plays every line of play side by side, a turn at a time, until one has won.
fn slow_verdict(start: Sky) -> Text {
  if start.moons.filter_map(moon => moon.mark).size + Int(start.is_rogue_marked) < 2 {
    return "Mark at least two moons"
  }

  if start.is_eclipse() { return "Already an eclipse" }
  var skies: List<Sky> = [start]
  for turn in 1..=8 {
    skies = skies.flat_map(sky => Move.all.filter(m => sky.allows(m)).map(m => sky.after(m)))
    ways = skies.count(sky => sky.is_eclipse())
    if ways > 0 {
      return "Par {turn}, {ways} {if ways == 1 { "way" } else { "ways" }}"
    }
  }

  "No eclipse within 8 turns"
}

fn scattered_draft(seed: Int) -> Draft {
  var rng = random.new(seed), draft = Draft()
  draft.set_fifth_lane(rng.below(2) == 0)
  draft.mark_rogue(rng.below(3) == 0)
  for _ in 0..10 {
    slots = draft.slots()
    draft.place(Piece.all[rng.below(Piece.all.size)], slots[rng.below(slots.size)]) catch _ {}
  }

  draft
}

test "the verdict agrees with trying every line of play" {
  draft = scattered_draft(each(0..60))
  expect words.verdict(verdict(draft)) == slow_verdict(draft.sky())
}

test "the openings are the empty slots where the moon gets a par" {
  set_time_limit(120s)
  (draft, piece) = (scattered_draft(each(0..4)), each(Piece.amber, :dahlia))
  var expected = List<Text>()
  for slot in draft.slots().filter(slot => draft.at(slot) == :empty) {
    var tried = copy draft
    tried.place(piece, slot)
    (par, _) = slow_verdict(tried.sky()).cut(',')
    if par.starts_with("Par") { expected.push("{slot.lane} {slot.spoke} {par}") }
  }

  expect openings(draft, piece).map(it => "{it.slot.lane} {it.slot.spoke} Par {it.par}") == expected
}
