import ./almanac { Almanac }
import ./board { Board }
import ./controls { Helm, Tools, TurnCount }
import ./ending { Ending }
import ./play

view Page() {
  <div class="app dark">
    <header class="masthead">
      <h1>"The " <em>"Wrong Way"</em> " Moon"</h1>
    </header>
    <main>
      <div class="stage"><Board/></div>
      <hgroup class="heading">
        <p class="caption">{play.chosen.caption()}</p>
        <h2>{play.chosen.title()}</h2>
        <p class="advice">{play.chosen.advice()}</p>
      </hgroup>
      <div class="panel">
        <TurnCount/>
        if play.is_over { <Ending/> } else { <Helm/> }
        <Tools/>
        <Almanac/>
      </div>
    </main>
  </div>
}
