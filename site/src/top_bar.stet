// The page's title, and the buttons that aren't about any one village.
import icons { Icon }
import widgets/dialog
import ./help { Help }
import ./play
import ./river_list { RiverList }
import ./voice

action start_over() {
  skip if running

  river = play.river_name
  detail =
    "Your notes and labels for this river will be wiped. Any stars that it has earned are kept."
  if await dialog.confirm(
    "Start this river over?",
    detail: detail,
    accept: "Wipe my notes",
    is_destructive: true,
  ) {
    play.start_over(river)
  }
}

pub view TopBar() {
  var is_choosing = false
  var is_helping = false

  <header>
    <h1>"The Gossiping River"</h1>
    <button class="ghost" aria-label="Rivers" on.click={@is_choosing = true}>
      <Icon name={icons.map}/><span class="wide-only">"Rivers"</span>
    </button>
    <button
      class="ghost"
      aria-label="Start over"
      aria-disabled={not play.has_begun}
      on.click={if play.has_begun { start_over() }}
    >
      <Icon name={icons.rotate_ccw}/><span class="wide-only">"Start over"</span>
    </button>
    <button class="ghost" aria-label="Voice" aria-pressed={voice.is_on} on.click={voice.toggle()}>
      <Icon name={if voice.is_on { icons.volume_2 } else { icons.volume_x }}/>
      <span class="wide-only">"Voice"</span>
    </button>
    <button class="ghost" aria-label="How to play" on.click={@is_helping = true}>
      <Icon name={icons.book_open}/><span class="wide-only">"How to play"</span>
    </button>
  </header>
  if @is_helping { <Help on.close={@is_helping = false}/> }
  if @is_choosing { <RiverList on.close={@is_choosing = false}/> }
}
