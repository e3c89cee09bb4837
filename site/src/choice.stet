// Which puzzle is being played, and how it's named on the page and in its address.
import locale
import time { Date }
import ./chart
import ./draft { Draft }
import ./game { Puzzle }
import ./generator
import ./handmade { Handmade }
import ./levels

const seed_count = 1_000_000
pub type Seed = Int where 0 <= it < seed_count

pub type Choice = level(levels.Number) | daily(Date) | random(Seed) | made(Handmade)

// It goes by the player's own date.
pub fn Choice.today() -> Choice {
  :daily(locale.local_date(Clock.now()) else panic("the clock is far outside the calendar"))
}

pub fn Choice.at_random() -> Choice { :random(Random.below(seed_count)) }

// Such as "7", "2027-03-01" or "r4242". A made sky's code holds the whole sky.
pub fn Choice.code(self) -> Text {
  match self {
    :level(number) => "{number}"
    :daily(date) => "{date}"
    :random(seed) => "r{seed}"
    :made(made) => made.draft.code()
  }
}

pub fn Choice.from_code(code: Str) -> Choice? {
  if Draft.from_code(code) is some(draft) { return Choice.made(try Handmade.of(draft)) }
  if Date.parse(code) is some(date) { return Choice.daily(date) }
  if code.strip_prefix("r") is some(digits) {
    return Choice.random(try Seed.of(try digits.to_int()))
  }

  Choice.level(try levels.Number.of(try code.to_int()))
}

// Stars are saved under a puzzle's code, so no two puzzles may share one.
pub proof fn codes_read_back(choice: Choice) {
  claim Choice.from_code(choice.code()) == some(choice)

  if choice is :made(made) {
    handmade.is_settled_by_draft(made)
  } else {
    only_made_codes_are_drafts(choice)
  }
}

pub proof fn only_made_codes_are_drafts(choice: Choice) {
  claim (Draft.from_code(choice.code()) is none) == (choice is not :made(_))

  // Any other puzzle's code is too short to spell out a sky.
  if choice is not :made(_) { prove choice.code().size < draft.shortest_code_size }
}

// A made sky is opened only by its own code, and is played from just what that spells out.
pub proof fn made_links_open_their_sky(code: Str) {
  claim if Choice.from_code(code) is some(:made(made)) {
    code == made.draft.code() and Choice.made(made).puzzle().start == made.draft.sky()
  }

  if Choice.from_code(code) is some(:made(made)) {
    draft.only_its_code_reads_back(made.draft, code)
  }
}

// A made sky's link that has lost its end opens nothing, and never some other puzzle.
pub proof fn cut_links_are_bad(draft: Draft, code: Str) {
  claim if draft.code().starts_with(code) and code != draft.code() {
    Choice.from_code(code) is none
  }
}

pub fn Choice.puzzle(self) -> Puzzle {
  match self {
    :level(number) =>
      Puzzle.of(chart.sky(levels.level(number).chart)) else panic("a level has no solution")
    // A day's seed is kept clear of those that random skies use.
    :daily(date) => generator.generate(seed_count + date.day_number().abs())
    :random(seed) => generator.generate(seed)
    :made(made) => made.puzzle
  }
}

pub fn Choice.title(self) -> Text {
  match self {
    :level(number) => levels.level(number).title
    :daily(_) => "The Daily Sky"
    :random(_) => "An Uncharted Sky"
    :made(_) => "A Handmade Sky"
  }
}

// The small line above the title.
pub fn Choice.caption(self) -> Text {
  match self {
    :level(number) => "Level {number} · {levels.chapter_of(number).title}"
    :daily(date) => "{date}"
    :random(seed) => "No. {seed}"
    :made(_) => "From the workshop"
  }
}

pub fn Choice.advice(self) -> Text {
  match self {
    :level(number) => levels.level(number).advice
    :daily(_) => "Everyone gets the same sky on this date. There's a new one each day."
    :random(_) => "This one was scattered at random, but it has a solution."
    :made(_) => "Someone set this one by hand, and it has a solution."
  }
}

pub fn Choice.next_level(self) -> Choice? {
  :level(number) = self else return none
  Choice.level(try levels.Number.of(number + 1))
}
