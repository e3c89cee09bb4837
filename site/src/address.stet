// How an address names a puzzle, both the page's own and a link that's sent to a friend.
import browser
import router
import ./choice { Choice }
import ./results

// What an address asks for.
pub type Request = sky(Choice) | no_sky | bad_link

// This is held because the address is rewritten as the page opens.
pub var first_request = request()

pub fn request() -> Request {
  code = router.query("sky") else ""
  if code.is_empty() { return :no_sky }
  :sky(Choice.from_code(code) else return :bad_link)
}

// The puzzle that's asked for, or else the first unsolved level.
pub fn Request.puzzle(self) -> Choice {
  if self is :sky(named) { named } else { results.progress.level_to_play() }
}

fn query_for(puzzle: Choice) -> Href { "?sky={puzzle.code()}" }

// This adds no step to the history.
pub fn point_at(puzzle: Choice) { router.replace(query_for(puzzle)) }

pub fn link_to(puzzle: Choice) -> Text {
  "{window.location.origin}{window.location.pathname}{query_for(puzzle)}"
}
