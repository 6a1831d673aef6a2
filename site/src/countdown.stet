// The sign in the sky that counts down to the squall.
import icons { Icon }
import ./play
import ./words

pub view Countdown() {
  live moves_left = play.game.moves_left()

  <p class="countdown" class.urgent={play.status != :aligned and @moves_left <= 1}>
    <Icon name={if play.status == :aligned { icons.zap } else { icons.cloud_lightning }}/>
    <span class="words">{words.countdown(play.status, @moves_left)}</span>
    <span class="pips" aria-hidden="true">
      for move in 0..play.game.puzzle.moves_allowed() { <i class.spent={move >= @moves_left}></i> }
    </span>
  </p>
}
