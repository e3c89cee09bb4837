// A puzzle's full address, to send to a friend.
import browser
import ./choice { Choice }

pub fn link_to(puzzle: Choice) -> Text {
  "{window.location.origin}{window.location.pathname}?sky={puzzle.code()}"
}
