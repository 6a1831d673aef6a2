// How a game or a season ended.
import icons { Icon }
import ./play
import ./rules/season { Season }
import ./words

pub view Verdict() {
  <div class="verdict">
    if play.game.stars() is some(stars) {
      <h3>"All facing the storm" <StarRow stars={stars}/></h3>
      <p>{words.score(play.game.cranks.size, play.game.puzzle.par())}</p>
    } else {
      <h3 class="caught">"Caught by the squall"</h3>
      <p>{words.caught_verdict(play.game.farm.turbines, play.season?.spares)}</p>
    }
  </div>
}

pub view SeasonResult(season: Season) {
  <div class="result">
    <h3>{words.standing(season)}</h3>
    <ol>
      for i, stars in season.scores key i {
        <li>{i + 1} <StarRow stars={stars}/></li>
      }
    </ol>
  </div>
}

pub view StarRow(stars: Int) {
  <span class="stars" role="img" aria-label="{stars} of 3 stars">
    for star in 0..3 {
      <span class.earned={star < stars}><Icon name={icons.star}/></span>
    }
  </span>
}
