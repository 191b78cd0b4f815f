import widgets/dialog { ConfirmDialog }
import widgets/tooltips { Tooltips }
import ./map/river_map { RiverMap }
import ./panel/panel { Panel }
import ./phrasebook { Phrasebook }
import ./play
import ./top_bar { TopBar }
import ./voice { BrowserVoice, Voice }

with Voice = BrowserVoice {}

view Page() {
  <div class="app">
    <TopBar/>
    <main key={play.river_name}>
      <RiverMap/>
      <Panel/>
    </main>
    <Phrasebook/>
    <ConfirmDialog/>
    <Tooltips/>
  </div>
}
