// The draft that's in the workshop, and everything that can be done to it.
import worker
import extra/undo
import ./draft { Draft, Piece }
import ./handmade { Handmade, Opening }
import ./shelf
import ./sky { Sky, Slot }
import ./storage_keys
import ./words

// What this tab last found or left in storage, by which it can tell another tab's change.
var stored_code = Storage.get(:local, storage_keys.draft)

pub var is_open = false
pub var draft = draft_from(@stored_code)
pub var piece = Piece.amber

// Undo goes all the way back, and a step is only a few dozen bytes.
var history = undo.History<Draft>.new(max_steps: i32.max_value())

// What came of the last thing that was done. It's no toast, since it stays until the next.
pub data Message { text: Text, is_complaint: Bool, link: Text? }

pub var message: Message? = none

// Each message has a new number, so that a screen reader announces a repeat too.
pub var message_number = 0

// The answer to "Where could it go?", with the question that it answers.
data Answer { draft: Draft, piece: Piece, openings: List<Opening> }

var answer: Answer? = none
pub live openings = @answer?.openings

// An answer for an earlier draft or piece is never shown.
tested claim if @answer is some(given) { given.draft == @draft and given.piece == @piece }

pub live verdict = handmade.verdict(@draft)
pub live playable: Handmade? = if @verdict is :playable(made, _) { made } else { none }
pub live can_undo = @history.can_undo()

fn draft_from(code: Str?) -> Draft { Draft.from_code(code else "") else Draft() }

pub fn open() {
  take_up_draft()
  @is_open = true
}

// If another tab has changed the draft, that's taken up as a step for Undo to take back. The last
// message goes either way.
pub fn take_up_draft() {
  latest = Storage.get(:local, storage_keys.draft)
  if latest != @stored_code { step_to(draft_from(latest)) }
  @stored_code = latest
  @message = none
}

pub fn open_with(start: Sky) {
  open()
  copied = Draft.of(start) else panic("every puzzle's start is a draft")
  change(it => it = copied)
}

pub fn close() { @is_open = false }

pub fn choose(next: Piece) {
  if next != @piece { drop_answer() }
  @piece = next
  @message = none
}

pub fn place(slot: Slot) {
  chosen = @piece
  change(it => it.place(chosen, slot))
}

pub fn mark_rogue(is_marked: Bool) { change(it => it.mark_rogue(is_marked)) }

pub fn set_fifth_lane(is_wanted: Bool) { change(it => it.set_fifth_lane(is_wanted)) }

pub fn clear() { change(it => it = Draft()) }

pub fn take_back() {
  @message = none
  if not @history.undo(edit @draft) { return }
  drop_answer()
  keep_draft()
}

// This solves up to 59 skies, so it's done off the page's thread.
pub action search() {
  skip if running

  (asked, moon) = (@draft, @piece)
  @message = none
  @answer = none
  match await worker.run(() => handmade.openings(asked, moon)) {
    some(found) => @answer = Answer { draft: asked, piece: moon, openings: found }
    none => complain(words.search_not_loaded)
  }
}

fn drop_answer() {
  search.stop()
  @answer = none
}

pub fn save() {
  @message = none
  match shelf.save(@playable else return) {
    :saved => tell(words.sky_saved)
    :shelf_full => complain(words.shelf_full(shelf.limit))
    :storage_full => complain(words.sky_not_saved)
  }
}

fn change(make_change: fn(edit Draft) fails draft.Refusal) {
  @message = none
  var next = @draft
  make_change(edit next) catch refusal { return complain(words.refusal(refusal)) }
  if step_to(next) { keep_draft() }
}

// Returns false if that's no change.
fn step_to(take next: Draft) -> ignorable Bool {
  if next == @draft { return false }
  @history.record(replace(edit @draft, next))
  drop_answer()
  true
}

pub fn keep_draft() {
  // Editing never changes a saved sky, a game or a star.
  claim before Storage.set(_, key, _) { key == "wrong-way-moon-draft" }

  code = @draft.code()
  if Storage.set(:local, storage_keys.draft, code) {
    @stored_code = code
  } else {
    complain(words.draft_not_kept)
  }
}

fn complain(text: Str) { tell(text, is_complaint: true) }

pub fn tell(text: Str, is_complaint: Bool = false, link: Text? = none) {
  @message = Message { text, is_complaint, link }
  @message_number += 1
}
