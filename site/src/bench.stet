// The workshop's screen, which takes the place of the puzzle while it's open.
import icons { Icon }
import ./address { link_to }
import ./copier { Copier }
import ./draft { Piece }
import ./play
import ./slots { Slots }
import ./words
import ./workshop

pub view Bench() {
  <main aria-label="Workshop">
    <header class="heading">
      <h2 tabindex="-1" autofocus>"The Workshop"</h2>
      <button class="ghost small" aria-label="Close the workshop" on.click={workshop.close()}>
        <Icon name={icons.x}/>"Close"
      </button>
      <p class="verdict" class.playable={workshop.playable is not none} role="status">
        {words.verdict(workshop.verdict)}
      </p>
    </header>
    <div class="stage"><Slots/></div>
    <div class="panel">
      <Pieces/>
      <Feedback/>
      <div class="switches">
        <Switch is_on={workshop.draft.is_rogue_marked} on.flip={workshop.mark_rogue(value)}>
          "Mark me"
        </Switch>
        <Switch is_on={workshop.draft.lanes == 5} on.flip={workshop.set_fifth_lane(value)}>
          "Lane 5"
        </Switch>
      </div>
      <div class="tools">
        <button class="ghost" disabled={not workshop.can_undo} on.click={workshop.take_back()}>
          <Icon name={icons.undo_2}/>"Undo"
        </button>
        <button
          class="ghost where"
          disabled={workshop.piece.mark is none}
          on.click={workshop.search()}
        >
          <Icon name={icons.telescope}/>"Where could it go?"
        </button>
        <button class="ghost" on.click={workshop.clear()}>
          <Icon name={icons.trash_2}/>"Clear"
        </button>
      </div>
      <Offers/>
    </div>
  </main>
}

view Pieces() {
  <div class="pieces" role="radiogroup" aria-label="Piece">
    for piece in Piece.all {
      <label class="enamel">
        <input
          type="radio"
          name="piece"
          aria-label={words.piece_name(piece)}
          checked={workshop.piece == piece}
          on.change={workshop.choose(piece)}
        />
        <span class="token moon-{piece.name}" class.ball={piece != :empty} aria-hidden="true">
          match piece {
            :rogue => <Icon name={icons.chevrons_left}/>
            :empty => <Icon name={icons.eraser}/>
            else => if piece.mark is some(mark) { <b>"{mark.letter}"</b> }
          }
        </span>
        if piece == :plain { "Plain" } else { {words.piece_name(piece)} }
      </label>
    }
  </div>
}

// The line under the pieces, which has the workshop's last message or else the search's answer.
view Feedback() {
  <div class="feedback">
    if workshop.message is some(message) {
      <p
        class={if message.is_complaint { "complaint" } else { "done" }}
        class.uncopied={message.link is not none}
        role="alert"
        key={workshop.message_number}
      >
        {message.text}
        if message.link is some(link) { " " <span>{link}</span> }
      </p>
    } else if workshop.openings is none and not workshop.search.running {
      <p>{words.how_to_edit}</p>
    }
    // A message takes its place on the screen, but it's left for a screen reader.
    <p class="found" class.sr-only={workshop.message is not none} role="status">
      if workshop.openings is some(openings) {
        {words.openings_found(workshop.piece, openings.size)}
        <span class="sr-only">" {words.list_openings(openings)}"</span>
      } else if workshop.search.running {
        {words.searching}
      }
    </p>
  </div>
}

view Offers() {
  live is_off = workshop.playable is none

  fn start_playing() {
    play.open(:made(workshop.playable else return))
    workshop.close()
  }

  fn copy_link() {
    made = workshop.playable else return
    link = link_to(:made(made))
    answer = await Copier.write(link)
    if workshop.playable != made { return }
    match answer {
      :copied => workshop.tell(words.link_copied)
      else => workshop.tell(words.not_copied, is_complaint: true, link: link)
    }
  }

  <div class="offers">
    <button class="primary" disabled={@is_off} on.click={start_playing()}>
      <Icon name={icons.play}/>"Play"
    </button>
    <button class="enamel" disabled={@is_off} on.click={await copy_link()}>
      <Icon name={icons.link}/>"Copy link"
    </button>
    <button class="enamel" disabled={@is_off} on.click={workshop.save()}>
      <Icon name={icons.bookmark}/>"Save"
    </button>
  </div>
}

view Switch(is_on: Bool, children: view(), on.flip: Bool) {
  <label>
    <input type="checkbox" role="switch" checked={is_on} on.change={on.flip(checked)}/>
    <span>children()</span>
  </label>
}
