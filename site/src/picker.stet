// The dialog in which to choose a puzzle.
import icons { Icon }
import storage
import widgets/dialog
import ./chart
import ./choice { Choice }
import ./geometry { Dial, place_of }
import ./levels { Chapter }
import ./play
import ./rating { Rating }
import ./results
import ./shelf
import ./sky { Sky }
import ./storage_keys
import ./workshop

pub view Picker(on.close) {
  var today = Choice.today()

  fn choose(next: Choice) {
    play.open(next)
    workshop.close()
    on.close()
  }

  <dialog.Dialog class="picker" aria-label="Levels" on.close={on.close()}>
    <header>
      <h2>"Levels"</h2>
      <p class="total">"{results.progress.level_stars()} of {3 * levels.all.size} stars"</p>
      <button class="ghost icon" aria-label="Close" on.click={on.close()}>
        <Icon name={icons.x}/>
      </button>
    </header>
    <div class="extras">
      <button class="enamel" on.click={choose(@today)}>
        <Icon name={icons.calendar_days}/>
        "Today's sky"
        <Rating stars={results.progress.stars(@today.code())}/>
      </button>
      <button class="enamel" on.click={choose(Choice.at_random())}>
        <Icon name={icons.dices}/>"A random sky"
      </button>
      <button
        class="enamel"
        on.click={
          workshop.open()
          on.close()
        }
      >
        <Icon name={icons.hammer}/>"Make a sky"
      </button>
      <button
        class="enamel"
        on.click={
          workshop.open_with(play.attempt.puzzle.start)
          on.close()
        }
      >
        <Icon name={icons.pencil}/>"Edit this sky"
      </button>
    </div>
    <Shelf on.choose={choose(value)}/>
    for chapter in Chapter.all {
      <h3>{chapter.title}</h3>
      <div class="tiles">
        for number in chapter.numbers() {
          <Tile number={number} on.choose={choose(:level(number))}/>
        }
      </div>
    }
  </dialog.Dialog>
}

view Tile(number: levels.Number, on.choose) {
  live level = levels.level(number)
  live is_current = play.chosen == Choice.level(number)

  <button
    class="enamel tile"
    aria-current={@is_current}
    autofocus={@is_current}
    on.click={on.choose()}
  >
    <Thumbnail sky={chart.sky(@level.chart)}/>
    <span class="name">"{number}. {@level.title}"</span>
    <Rating stars={results.progress.stars(Choice.level(number).code())}/>
  </button>
}

view Shelf(on.choose: Choice) {
  live other_tabs = storage.watch(storage_keys.shelf_prefix, on.outside_change: shelf.read_again())

  task read_shelf { shelf.read_again() }

  <section class="shelf" tabindex="-1" aria-label="Your skies">
    <h3>"Your skies"</h3>
    if shelf.skies.is_empty() { <p>"Make a sky and save it, and it's kept here."</p> }
    <ul class="tiles">
      for place, made in shelf.skies key made.draft.code() {
        name = "sky {place + 1}, par {made.puzzle.par}"
        <li>
          <button
            class="enamel tile"
            aria-label="Open {name}"
            aria-current={play.chosen == Choice.made(made)}
            on.click={on.choose(:made(made))}
          >
            <Thumbnail sky={made.puzzle.start}/>
            <span class="name">"Par {made.puzzle.par}"</span>
          </button>
          <button class="ghost small" aria-label="Remove {name}" on.click={shelf.remove(made)}>
            <Icon name={icons.trash_2}/>"Remove"
          </button>
        </li>
      }
    </ul>
  </section>
}

view Thumbnail(sky: Sky) {
  live dial = Dial { lanes: sky.lanes }

  <svg class="thumbnail" viewBox="-440 -440 880 880" aria-hidden="true">
    for lane in 0..sky.lanes { <circle class="lane" r={@dial.radius(F64(lane))}/> }
    for i, moon in sky.moons key i {
      at = @dial.point(place_of(moon.slot))
      <circle
        cx={at.x}
        cy={at.y}
        r={if moon.mark is none { 28 } else { 44 }}
        class="moon-{moon.mark?.name else "plain"}"
      />
    }
    rogue = @dial.point(place_of(sky.rogue))
    <circle cx={rogue.x} cy={rogue.y} r="44" class="moon-rogue"/>
  </svg>
}
