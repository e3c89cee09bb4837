import icons { Icon }
import ./almanac { Almanac }
import ./board { Board }
import ./controls { Helm, Tools, TurnCount }
import ./ending { Ending }
import ./picker { Picker }
import ./play

view Page() {
  var is_picking = false

  <div class="app dark">
    <header class="masthead">
      <h1>"The " <em>"Wrong Way"</em> " Moon"</h1>
      <div class="menu">
        <button class="ghost" aria-label="Levels" on.click={@is_picking = true}>
          <Icon name={icons.layout_grid}/><span class="wide-only">"Levels"</span>
        </button>
      </div>
    </header>
    <main>
      <div class="stage"><Board/></div>
      <hgroup class="heading">
        <p class="caption">{play.chosen.caption()}</p>
        <h2>{play.chosen.title()}</h2>
        <p class="advice">{play.chosen.advice()}</p>
      </hgroup>
      <div class="panel">
        <TurnCount/>
        if play.is_over { <Ending/> } else { <Helm/> }
        <Tools/>
        <Almanac/>
      </div>
    </main>
    if @is_picking { <Picker on.close={@is_picking = false}/> }
  </div>
}
