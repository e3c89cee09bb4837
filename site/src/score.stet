// The music box: which notes go with a turn, and with an eclipse.
import ./game { Turn }
import ./motion

// `at` is how much of the movement has gone by when the note sounds, from 0 to 1.
pub data Note { at: F64, hertz: F64, volume: F64, seconds: F64 }

// A pentatonic scale, so that any notes which fall together agree.
const scale = [293.66, 329.63, 369.99, 440.0, 493.88, 587.33, 659.26, 739.99, 880.0]

// The works tick for each spoke that the fastest lane turns, and a bell rings for each encounter.
// Inner lanes have higher bells.
pub fn for_turn(turn: Turn) -> List<Note> {
  sky = turn.before
  ticks = sky.speed(0)
  var notes = List.filled_by(ticks, tick => {
    Note {
      at: (F64(tick) + 0.5) / F64(ticks),
      hertz: 1500.0 + 300.0 * F64(tick % 2),
      volume: 0.03,
      seconds: 0.04,
    }
  })

  pitch = 2 + sky.speed(sky.rogue.lane + turn.move.shift)
  for i, met in motion.encounters(turn) {
    notes.push(Note { at: met.advance, hertz: scale[pitch + i % 3], volume: 0.16, seconds: 1.2 })
  }

  notes
}

pub fn for_rewind() -> List<Note> {
  [0.1, 0.3, 0.5].map(at => Note { at, hertz: 1400.0 - 700.0 * at, volume: 0.03, seconds: 0.04 })
}

// A run up the scale while the moons close in, and a chord when the sun goes out.
pub fn for_eclipse() -> List<Note> {
  run = List.filled_by(scale.size, i => {
    Note { at: 0.02 + 0.08 * F64(i), hertz: scale[i], volume: 0.08, seconds: 1.4 }
  })

  run + [146.83, 220.0, 369.99, 587.33, 1174.66].map(hertz => Note {
    at: 0.8,
    hertz,
    volume: 0.09,
    seconds: 4.0,
  })
}
