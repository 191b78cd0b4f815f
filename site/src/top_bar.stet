// The page's title, and the buttons that aren't about any one village.
import icons { Icon }
import widgets/dialog
import ./play

action start_over() {
  skip if running

  river = play.river_name
  detail =
    "Your notes and labels for this river will be wiped. Any stars that it has earned are kept."
  if await dialog.confirm(
    "Start this river over?",
    detail: detail,
    accept: "Wipe my notes",
    is_destructive: true,
  ) {
    play.start_over(river)
  }
}

pub view TopBar() {
  <header>
    <h1>"The Gossiping River"</h1>
    <button
      class="ghost"
      aria-label="Start over"
      disabled={not play.has_begun}
      on.click={start_over()}
    >
      <Icon name={icons.rotate_ccw}/><span class="wide-only">"Start over"</span>
    </button>
  </header>
}
