// The table of where the marked moons have been, and where they're heading.
import ./forecast { Entry }
import ./geometry { hour }
import ./play
import ./words

pub view Almanac() {
  live rows = forecast.rows(play.attempt, play.aim)
  live eclipse_turn = forecast.eclipse_turn(@rows)
  live now = play.attempt.turns.size
  live columns = play.attempt.puzzle.turn_limit() + 1

  <section class="almanac" aria-label="Almanac">
    <header>
      <h3>"Almanac"</h3>
      <p>"The hour that each moon is at"</p>
    </header>
    <table>
      <thead>
        <tr>
          <th scope="col">"Turn"</th>
          for turn in 0..@columns {
            <th scope="col" class.now={turn == @now} class.eclipse={turn == @eclipse_turn}>
              if turn == @now { "Now" } else { "{turn}" }
            </th>
          }
        </tr>
      </thead>
      <tbody>
        for i, row in @rows key i {
          <tr class="moon-{row.mark?.name else "rogue"}">
            <th scope="row">{row.mark?.label else "You"}</th>
            for turn in 0..@columns {
              <td
                class.now={turn == @now}
                class.past={turn < @now}
                class.eclipse={turn == @eclipse_turn}
              >
                if row.entries.get(turn) is some(entry) { <Hour entry={entry}/> }
              </td>
            }
          </tr>
        }
      </tbody>
    </table>
    <p class="outlook" class.bright={@eclipse_turn is not none}>
      {words.outlook(play.attempt, @eclipse_turn)}
    </p>
  </section>
}

view Hour(entry: Entry) {
  "{hour(entry.spoke)}"
  if entry.shift < 0 { <small role="img" aria-label="moves inward">"↓"</small> }
  if entry.shift > 0 { <small role="img" aria-label="moves outward">"↑"</small> }
}
