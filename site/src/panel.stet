// The card that says how the farm is doing.
import icons { Icon }
import ./play
import ./verdict { Verdict }
import ./words

pub view Panel() {
  <section class="panel glass" aria-label="This farm">
    <hgroup>
      if play.season is some(season) {
        <p>{words.progress(season)}</p>
        <h2>"Season {season.number}"</h2>
      } else {
        <p>{words.subtitle(play.place)}</p>
        <h2>{words.title(play.place)}</h2>
      }
    </hgroup>
    <dl>
      <div><dt>"Facing the storm"</dt><dd>{words.tally(play.turbines)}</dd></div>
      <div><dt>"Moves"</dt><dd>{play.game.cranks.size}</dd></div>
      <div><dt>"Par"</dt><dd>{play.game.puzzle.par()}</dd></div>
    </dl>
    <p class="lesson">{words.lesson(play.place)}</p>
    <Report/>
    <Tools/>
  </section>
}

view Report() {
  <div class="report" role="status">
    if play.status != :playing {
      <Verdict/>
    } else if play.previewed is some(crank) {
      <strong class={crank.side.name}>"{words.order(crank)}: "</strong>
      {words.forecast(play.game.preview(crank))}
      <span class="for-finger">" Tap again to crank it."</span>
    } else if play.hint is some(hint) {
      <strong>"Hint: "</strong>
      {words.hint(hint)}
    } else {
      if play.shows_notice {
        // A screen reader doesn't read out what a status holds as the page opens.
        <strong class="notice" role="alert">
          "That address names no farm, so here is the tour."
        </strong>
      } else {
        <span class="boxed-lesson">{words.lesson(play.place)}</span>
      }
      <span class="controls for-mouse">
        "Point at either side of a turbine to preview its wakes. Click to crank it."
      </span>
      <span class="controls for-finger">"Tap either side of a turbine to preview its wakes."</span>
    }
  </div>
}

view Tools() {
  live is_untouched = play.game.cranks.is_empty()

  <div class="tools">
    <button disabled={@is_untouched} on.click={play.undo()}>
      <Icon name={icons.undo_2}/>"Undo"
    </button>
    <button disabled={@is_untouched} on.click={play.restart()}>
      <Icon name={icons.refresh_ccw}/>"Restart"
    </button>
    if play.status == :aligned {
      <button class="primary" autofocus on.click={play.go_on()}>"Next farm"</button>
    } else {
      <button aria-disabled={not play.can_move} on.click={play.ask_for_hint()}>
        <Icon name={icons.lightbulb}/>"Hint"
      </button>
    }
  </div>
}
