import ./map/chart { Chart }
import ./map/river_map { RiverMap }
import ./rules/atlas { Level }

view Page() {
  live river = Level.hearsay.plan().puzzle().river

  <div class="app">
    <header><h1>"The Gossiping River"</h1></header>
    <main><RiverMap river={@river} chart={Chart(@river, 1)}/></main>
  </div>
}
