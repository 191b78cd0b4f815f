// The stars that are at stake, and the card that ends a river.
import icons { Icon }
import ../play
import ../river_list { go_to_wild_river }
import ../rules/score { Star, hints_used, is_shining, stars_won, whisper_allowance, whispers_used }

fn caption(star: Star) -> Text {
  (rejections, hints) = (play.game.rejections.size, hints_used(play.game))
  match star {
    :no_rejections if rejections == 0 => "No wrong labels"
    :no_rejections => rejections.with_noun("wrong label", "wrong labels")
    :few_whispers => "{whispers_used(play.game)} of {whisper_allowance(play.game)} whispers"
    :no_hints if hints == 0 => "No hints"
    :no_hints => hints.with_noun("hint", "hints")
  }
}

pub view Stars() {
  <ul class="stars" aria-label="Stars">
    for star in Star.all {
      <li class.shining={is_shining(play.game, star)}><Icon name={icons.star}/>{caption(star)}</li>
    }
  </ul>
}

pub view Finale() {
  stars = stars_won(play.game) else return
  phrase = play.game.puzzle.requests.map(request => request.message).join(" ")

  <section class="finale" aria-labelledby="finale">
    <div role="status">
      <h3 id="finale">"The ship has your message"</h3>
      <p class="phrase">"“{phrase}”"</p>
    </div>
    <StarRow count={stars}/>
    if play.id is :mapped(level) and level.next() is some(next) {
      <a class="button primary" href="?river={next.name}">
        "On to {next.plan().title}"<Icon name={icons.arrow_right}/>
      </a>
    } else {
      <button class="primary" on.click={go_to_wild_river()}>
        <Icon name={icons.compass}/>"Find a wild river"
      </button>
    }
  </section>
}

pub view StarRow(count: Int) {
  <span class="star-row" role="img" aria-label="{count} of {Star.all.size} stars">
    for place in 0..Star.all.size {
      <span class.shining={place < count}><Icon name={icons.star}/></span>
    }
  </span>
}
