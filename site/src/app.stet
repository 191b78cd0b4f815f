import widgets/tooltips { Tooltips }
import ./map/river_map { RiverMap }
import ./panel/panel { Panel }
import ./phrasebook { Phrasebook }

view Page() {
  <div class="app">
    <header><h1>"The Gossiping River"</h1></header>
    <main>
      <RiverMap/>
      <Panel/>
    </main>
    <Phrasebook/>
    <Tooltips/>
  </div>
}
