// A list of the labels on offer, to have in view while thinking up a word.
import ../play
import ../rules/wording { formula }

pub view Suspects() {
  <section aria-labelledby="suspects">
    <h3 id="suspects">"Each stretch does one of these"</h3>
    <ul class="suspects">
      for change in play.river.phrasebook {
        <li><b>{formula(change)}</b>" {change.place.wording}"</li>
      }
    </ul>
  </section>
}
