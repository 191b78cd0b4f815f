// The dialog that explains the game.
import icons { Icon }
import widgets/dialog { Dialog }
import ./label { Label }
import ./rules/change { Change }
import ./rules/course { carry }
import ./spelling { Echo }

pub view Help(on.close) {
  <Dialog class="help" aria-label="How to play" on.close={on.close()}>
    // A dialog scrolls to its first control as it opens, so there has to be one at the top.
    <header>
      <h2>"How to play"</h2>
      <button class="icon ghost" aria-label="Close" on.click={on.close()}>
        <Icon name={icons.x}/>
      </button>
    </header>
    <ol>
      <li>
        <b>"Whisper. "</b>
        "Pick a village and type up to ten letters. Each stretch below it makes one change, once, to the "
        "letters that reach it. You hear only what's left at the mouth."
      </li>
      <li>
        <b>"Label. "</b>
        "Press a stretch's question mark and choose what you think it does. Check your labels from "
        "the sea upward. A wrong one comes back with a word that shows why."
      </li>
      <li>
        <b>"Deliver. "</b>
        "The ship then asks for a message from each spring. Find a word that the river will turn "
        "into it. There always is one."
      </li>
    </ol>
    <p>"One change can make or spoil the conditions for the next, so the order matters."</p>
    <div class="orders">
      <Order first={:softening} second={:clipping}/>
      <Order first={:clipping} second={:softening}/>
    </div>
    <div class="helps">
      <p>
        <b>"Cross off. "</b>
        "Press a label in the list to cross it off for that stretch, and again to restore it. Each "
        "side of a waterfall has its own list. It's free, and nobody judges it unless you ask for a hint."
      </p>
      <p>
        <b>"Hint. "</b>
        "Once the water below a village is confirmed, Hint takes the next step from that village's "
        "notebook. It restores labels that could still be right, crosses off those that can't, offers "
        "a word to whisper, or pencils in the only answer left. Taking any costs one of your three "
        "stars. Asking again for the same word or answer isn't counted."
      </p>
    </div>
    <p class="afterward">
      <b>"Your own message. "</b>
      "Once a river is won, type a word in the box with this name, to ask for it from the village "
      "where you're standing. Then find a whisper that gets it to the sea. Its whispers and hints "
      "cost no stars."
    </p>
    <footer><button class="primary" on.click={on.close()}>"To the river"</button></footer>
  </Dialog>
}

view Order(first: Change, second: Change) {
  <p>
    <small><Label change={first}/>", then "</small>
    <small><Label change={second}/></small>
    <Echo said="lupo" heard={carry([first, second], "lupo")}/>
  </p>
}
