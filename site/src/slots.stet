// The workshop's dial. The canvas shows the draft, and a clear button lies over each of its slots.
import widgets/list_keys
import ./canvas { Canvas }
import ./geometry { Dial, place_of }
import ./sky { Slot, spokes }
import ./words
import ./workshop

fn id_of(slot: Slot) -> HtmlName { "slot-{slot.lane}-{slot.spoke}" }

// A length on the dial, as a share of its width.
fn percent(length: F64) -> F64 { 100.0 * length / geometry.size }

// Left and right go round a lane, and up and down go outward and inward, as they do in the game.
fn steer(event: KeyEvent, from: Slot) {
  (lanes, outward) = (workshop.draft.lanes, workshop.draft.lanes - 1 - from.lane)
  next = if list_keys.move_for(event.key, :row) is some(move) {
    Slot {
      ..from,
      spoke: list_keys.item_after(move, from.spoke, spokes, :wrap, _ => true) else return,
    }
  } else {
    move = list_keys.move_for(event.key, :column) else return
    row = list_keys.item_after(move, outward, lanes, :stop, _ => true) else return
    Slot { ..from, lane: lanes - 1 - row }
  }

  event.prevent_default()
  Window.focus(id_of(next))
}

pub view Slots() {
  var last_focused = Slot { lane: 2, spoke: 0 }
  live dial = Dial { lanes: workshop.draft.lanes }

  // Tab stops at just this one. The lane that it was in may have been removed.
  live tab_stop = Slot { ..@last_focused, lane: min(@last_focused.lane, @dial.lanes - 1) }

  <div class="dial" style.--lane="{percent(@dial.lane_width())}cqw">
    <Canvas
      shown={:resting(workshop.draft.sky(), none)}
      aria-label={words.describe(workshop.draft.sky())}
    />
    <div role="group" aria-label="Slots">
      for slot in workshop.draft.slots() key id_of(slot) {
        at = @dial.point(place_of(slot))
        par = workshop.openings?.first_where(opening => opening.slot == slot)?.par
        <button
          id={id_of(slot)}
          class="plain slot moon-{workshop.piece.name}"
          style.left="{50.0 + percent(at.x)}%"
          style.top="{50.0 + percent(at.y)}%"
          style.--orbit="{percent(@dial.radius(F64(slot.lane)))}cqw"
          style.--angle="{30 * slot.spoke}deg"
          tabindex={if slot == @tab_stop { 0 } else { -1 }}
          aria-label={words.slot(slot, workshop.draft.at(slot), par)}
          on.focus={@last_focused = slot}
          on.keydown={steer(event, slot)}
          on.click={workshop.place(slot)}
        >
          if par is some(turns) { <span class="opening"><b>"{turns}"</b></span> }
        </button>
      }
    </div>
  </div>
}
