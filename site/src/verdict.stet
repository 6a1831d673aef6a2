// How a game ended.
import icons { Icon }
import ./play
import ./words

pub view Verdict() {
  <div class="verdict">
    if play.game.stars() is some(stars) {
      <h3>"All facing the storm" <StarRow stars={stars}/></h3>
      <p>{words.score(play.game.cranks.size, play.game.puzzle.par())}</p>
    } else {
      <h3 class="caught">"Caught by the squall"</h3>
      <p>{words.stragglers(play.game.farm.turbines)}</p>
    }
  </div>
}

pub view StarRow(stars: Int) {
  <span class="stars" role="img" aria-label="{stars} of 3 stars">
    for star in 0..3 {
      <span class.earned={star < stars}><Icon name={icons.star}/></span>
    }
  </span>
}
