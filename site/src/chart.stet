// A sky written as text, for the levels and the tests.
//
// Each word is a lane, with the outermost first, and each character is a slot, starting at the top
// of the dial and going clockwise. A letter is a marked moon, `o` is a plain one and `.` is empty.
// The rogue is `<`, or `*` if it's marked too.
import ./sky { Lane, LaneCount, Mark, Moon, Sky, Slot, Spoke, spokes }

pub fn read(chart: Str) -> Sky? {
  rows = chart.words().list().reversed()
  lanes = try LaneCount.of(rows.size)
  var rogues = List<Slot>(), moons = List<Moon>()
  for lane, row in rows {
    if row.size != spokes { return none }
    for spoke, symbol in row.bytes {
      slot = Slot { lane: try Lane.of(lane), spoke: try Spoke.of(spoke) }
      match symbol {
        '.' => continue
        '<' | '*' => rogues.push(slot)
        'o' => moons.push(Moon { slot })
        else => moons.push(Moon { slot, mark: try mark_of(Char(symbol)) })
      }
    }
  }

  [rogue] = rogues else return none
  Sky.of(lanes, rogue, chart.has('*'), moons)
}

fn mark_of(letter: Char) -> Mark? { Mark.all.first_where(mark => mark.letter == letter) }

// For a chart that's written in the source, where a mistake is a bug.
pub fn sky(chart: Str) -> Sky { read(chart) else panic("a chart is malformed") }
