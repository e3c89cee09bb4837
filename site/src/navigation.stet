// Keeps the address and the open puzzle in step, whichever of them changes.
import browser
import router
import widgets/toasts
import ./address { Request }
import ./choice { Choice }
import ./play
import ./speaker { Speaker }
import ./words
import ./workshop

// The address always names the puzzle that's open, so that it can be sent or reloaded.
tested claim Choice.from_code(router.query("sky") else "") == some(play.chosen)

task keep_address {
  restart on play.chosen

  address.point_at(play.chosen)
}

task report_first_request { report_if_bad(address.first_request) }

// Back and Forward needn't load the page again, and nor need a link that only adds a #.
task follow_history {
  restart on router.url

  // A new address is followed at once. The browser's events come after the router has changed it,
  // which would leave it naming another puzzle for a moment.
  if router.arrival == :back_forward { come_back() }

  // The address is the same if the page comes back as it was left, or two of its steps share one.
  window.on_pageshow(event => if event.persisted { come_back() })
  window.on_popstate(_ => come_back())
  await sleep(forever)
}

// Opens the puzzle that the address names, as a new page would. Even if it's the one that's open,
// its game may be out of date, and so may the workshop's draft.
fn come_back() {
  // Coming back changes no kept game, draft, saved sky or star.
  claim never uses Storage.set

  // A bell that was ringing as the page was left would ring on.
  Speaker.hush()

  (left, request) = (play.chosen, address.request())
  play.resume(request.puzzle())
  report_if_bad(request)

  // If the fallback is the puzzle that was open, `keep_address` sees no change.
  if request is not :sky(_) { address.point_at(play.chosen) }

  if play.chosen != left { workshop.close() }
  if workshop.is_open { workshop.take_up_draft() }
}

fn report_if_bad(request: Request) {
  if request is :bad_link { toasts.show(words.bad_link, kind: :warning) }
}
