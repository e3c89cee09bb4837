// The draft that's in the workshop, and everything that can be done to it.
import extra/undo
import ./draft { Draft, Piece }
import ./handmade
import ./sky { Sky, Slot }
import ./words

pub var is_open = false
pub var draft = Draft()
pub var piece = Piece.amber

// Undo goes all the way back, and a step is only a few dozen bytes.
var history = undo.History<Draft>.new(max_steps: i32.max_value())

// What went wrong with the last edit. Each has a new number, so that a repeat is announced too.
pub var complaint: Text? = none
pub var complaint_number = 0

pub live verdict = handmade.verdict(@draft)
pub live can_undo = @history.can_undo()

pub fn open() {
  @complaint = none
  @is_open = true
}

pub fn open_with(start: Sky) {
  open()
  copied = Draft.of(start) else panic("every puzzle's start is a draft")
  change(it => it = copied)
}

pub fn close() { @is_open = false }

pub fn choose(next: Piece) {
  @piece = next
  @complaint = none
}

pub fn place(slot: Slot) {
  chosen = @piece
  change(it => it.place(chosen, slot))
}

pub fn mark_rogue(is_marked: Bool) { change(it => it.mark_rogue(is_marked)) }

pub fn set_fifth_lane(is_wanted: Bool) { change(it => it.set_fifth_lane(is_wanted)) }

pub fn clear() { change(it => it = Draft()) }

pub fn take_back() {
  @complaint = none
  @history.undo(edit @draft)
}

fn change(make_change: fn(edit Draft) fails draft.Refusal) {
  @complaint = none
  @history.change(edit @draft, make_change) catch refusal { complain(words.refusal(refusal)) }
}

fn complain(text: Str) {
  @complaint = text
  @complaint_number += 1
}
