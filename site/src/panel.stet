// The card that says how the farm is doing.
import browser
import icons { Icon }
import ./address
import ./early_presses
import ./play
import ./rules/season { Season, Step, farm_count }
import ./travel
import ./verdict { SeasonResult, Verdict }
import ./words

live lesson = if play.season is some(season) {
  words.season_lesson(season)
} else {
  words.lesson(play.place)
}

// Until they move, the player is told if this isn't the farm that their address asked for.
live shows_notice = address.current.is_stray() and play.game.cranks.is_empty()

pub view Panel() {
  <section
    class="panel glass"
    aria-label="This farm"
    on.mount={early_presses.drop_from(element)}
    on.pointerdown={early_presses.begin_press(event.time_stamp)}
  >
    <hgroup>
      if play.season is some(season) {
        <p>{words.progress(season)}</p>
        <h2>"Season {season.number}"</h2>
      } else {
        <p>{words.subtitle(play.place)}</p>
        <h2>{words.title(play.place)}</h2>
      }
    </hgroup>
    <dl>
      <div><dt>"Facing the storm"</dt><dd>{words.tally(play.turbines)}</dd></div>
      <div><dt>"Moves"</dt><dd>{play.game.cranks.size}</dd></div>
      <div><dt>"Par"</dt><dd>{play.game.puzzle.par()}</dd></div>
    </dl>
    <p class="lesson">{@lesson}</p>
    <Report/>
    if play.season is some(season) { <SeasonTools season={season}/> } else { <Tools/> }
  </section>
}

view Report() {
  <div class="report" role="status">
    if play.season is some(season) and season.is_finished() {
      <SeasonResult season={season}/>
    } else if play.status != :playing {
      <Verdict/>
    } else if play.previewed is some(crank) {
      <strong class={crank.side.name}>"{words.order(crank)}: "</strong>
      {words.forecast(play.game.preview(crank))}
      <span class="for-finger">" Tap again to crank it."</span>
    } else if play.hint is some(hint) {
      <strong>"Hint: "</strong>
      {words.hint(hint, play.season?.spares)}
    } else {
      if @shows_notice {
        // A screen reader doesn't read out what a status holds as the page opens.
        <strong class="notice" role="alert">
          "That address names no farm, so here is the tour."
        </strong>
      } else {
        <span class="boxed-lesson">{@lesson}</span>
      }
      <span class="controls for-mouse">
        "Point at either side of a turbine to preview its wakes. Click to crank it."
      </span>
      <span class="controls for-finger">"Tap either side of a turbine to preview its wakes."</span>
    }
  </div>
}

view Tools() {
  live is_untouched = play.game.cranks.is_empty()

  <div class="tools" class.crowded={play.offers_rewind}>
    <button disabled={@is_untouched} on.click={play.undo()}>
      <Icon name={icons.undo_2}/>"Undo"
    </button>
    <button disabled={@is_untouched} on.click={play.restart()}>
      <Icon name={icons.refresh_ccw}/>"Restart"
    </button>
    if play.status == :aligned {
      <button class="primary" autofocus on.click={travel.go_to_next_farm()}>"Next farm"</button>
    } else {
      <button aria-disabled={not play.can_move} on.click={play.ask_for_hint()}>
        <Icon name={icons.lightbulb}/>"Hint"
      </button>
    }
    if play.offers_rewind {
      <button on.click={play.rewind()}>"Rewind"</button>
    }
  </div>
}

// The spares and the stars share the tools' row, so the card is no taller than on any other farm.
view SeasonTools(season: Season) {
  live can_hint = play.can_move and (season.is_hint_paid or season.allows(:hint))

  <div class="tools for-season" class.crowded={play.offers_rewind}>
    if season.is_finished() {
      <button class="primary" on.click={travel.go_to_new_season()}>"New season"</button>
    } else {
      <p class="standing">
        <span>{season.spares.with_noun("spare", "spares")}</span>
        <span>{season.stars().with_noun("star", "stars")}</span>
      </p>
      <PricedTool
        label="Undo"
        step={:undo}
        disabled={not season.allows(:undo)}
        on.click={play.undo()}
      />
      <PricedTool
        label="Restart"
        step={:restart}
        disabled={not season.allows(:restart)}
        on.click={play.restart()}
      />
      if play.status == :playing {
        <PricedTool
          label="Hint"
          step={:hint}
          is_paid={season.is_hint_paid}
          aria-disabled={not @can_hint}
          on.click={play.ask_for_hint()}
        />
      } else {
        // After a loss it doesn't take the focus, or one Enter too many would give the farm up.
        <button class="primary" autofocus={play.status == :aligned} on.click={play.go_on()}>
          if season.scores.size + 1 == farm_count { "Finish season" } else { "Next farm" }
        </button>
      }
      if play.offers_rewind {
        <PricedTool
          label="Rewind"
          step={:rewind}
          disabled={not season.allows(:rewind)}
          on.click={play.rewind()}
        />
      }
    }
  </div>
}

view PricedTool(label: Literal, step: Step, is_paid: Bool = false, ...button) {
  <button aria-label={label} aria-describedby="price-of-{label}" ...>
    {label}
    <small id="price-of-{label}">
      if is_paid { "free" } else { {step.cost().with_noun("spare", "spares")} }
    </small>
  </button>
}
