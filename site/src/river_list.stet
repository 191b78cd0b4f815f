// The dialog in which the player picks a river.
import icons { Icon }
import router
import widgets/dialog { Dialog }
import ./map/chart { Chart, height, mouth, width }
import ./map/point { path }
import ./panel/stars { StarRow }
import ./play
import ./rules/atlas { Level }
import ./rules/river { River }
import ./rules/river_id { RiverId, river_of_the_day }

// These are built with the page, since checking seven rivers for fairness would hold the dialog up.
const mapped_rivers: List<River> = Level.all.map(level => level.plan().puzzle().river)

pub fn go_to_wild_river() { router.push("?river={1 + Random.below(99_999)}") }

pub view RiverList(on.close) {
  var today = play.today()

  <Dialog class="river-list" aria-label="Rivers" on.close={on.close()}>
    <header>
      <h2>"Choose a river"</h2>
      <button class="icon ghost" aria-label="Close" on.click={on.close()}>
        <Icon name={icons.x}/>
      </button>
    </header>
    <nav>
      for level in Level.all {
        <RiverLink id={:mapped(level)} title={level.plan().title} on.follow={on.close()}/>
      }
      <RiverLink id={river_of_the_day(@today)} title="Today's river" on.follow={on.close()}/>
    </nav>
    <footer>
      <small class="muted">"There's a new river each day, and no end of wild ones."</small>
      <button
        on.click={
          go_to_wild_river()
          on.close()
        }
      >
        <Icon name={icons.compass}/>"Find a wild river"
      </button>
    </footer>
  </Dialog>
}

view RiverLink(id: RiverId, title: Str, on.follow) {
  live name = id.name()

  <a
    href="?river={@name}"
    aria-current={if @name == play.river_name { "page" }}
    on.click={on.follow()}
  >
    <Sketch id={id}/>
    <b>{title}</b>
    if play.logbook.best_stars.get(@name) is some(stars) {
      <StarRow count={stars}/>
    } else {
      <small>
        if play.logbook.moves_on(@name).is_empty() { "Unexplored" } else { "Begun" }
      </small>
    }
  </a>
}

view Sketch(id: RiverId) {
  live river = if id is :mapped(level) {
    mapped_rivers[Int(level)]
  } else {
    id.plan().puzzle().river
  }

  live towns = Chart(@river, id.seed()).towns

  <svg viewBox="0 60 {width} {height - 100.0}" aria-hidden="true">
    for i, stream in @towns.flat_map(town => town.streams) key i { <path d={path(stream.points)}/> }
    <rect x={-width} y={mouth.y} width={3.0 * width} height={height}/>
    for i, town in @towns key i { <circle cx={town.landing.x} cy={town.landing.y} r="26"/> }
  </svg>
}
