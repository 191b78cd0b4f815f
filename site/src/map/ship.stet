// The ship that waits offshore, and flies each message that reaches it.
import ../play

pub view Ship() {
  <div class="anchorage">
    <svg viewBox="-45 -70 90 90" aria-hidden="true">
      <g class="ship" class.dressed={play.game.is_won()}>
        <path class="mast" d="M 0 0 V -66"/>
        <path class="sail" d="M -4 -8 V -60 Q -26 -36 -34 -8 Z M 4 -8 V -54 Q 30 -34 28 -8 Z"/>
        <path class="pennant" d="M 0 -68 L 17 -63 L 0 -58 Z"/>
        <path class="hull" d="M -40 -3 H 40 Q 34 13 22 14 H -24 Q -35 12 -40 -3 Z"/>
        <path class="bunting" d="M -40 -4 L 0 -66 L 40 -4"/>
      </g>
    </svg>
    if play.game.is_charted() { <Banner/> }
  </div>
}

view Banner() {
  <p class="banner">
    for request in play.game.puzzle.requests key request.village {
      if play.game.is_delivered(request) { <b>{request.message}</b> } else { <span>"…"</span> }
    }
  </p>
}
