// The dialog for choosing a season or a farm.
import icons { Icon }
import storage
import widgets/dialog
import ./play
import ./rules/diary
import ./rules/place { Place, StopIndex }
import ./rules/tour
import ./rules/wild { Force }
import ./scores
import ./shelf
import ./travel
import ./verdict { StarRow }
import ./words

pub view Chart(on.close) {
  fn choose(place: Place) {
    travel.go_to(:farm(place))
    on.close()
  }

  // The open farm's tile takes the focus, which on a phone would scroll the seasons out of sight.
  task start_at_top { Window.scroll("chart", 0, 0) }

  <dialog.Dialog id="chart" class="chart" aria-label="Farms" on.close={on.close()}>
    <header>
      <h2>"Storm seasons"</h2>
      <button class="ghost icon" aria-label="Close" on.click={on.close()}>
        <Icon name={icons.x}/>
      </button>
    </header>
    <Seasons on.leave={on.close()}/>
    <header>
      <h2>"The tour"</h2>
      <p class="total">"{scores.logbook.total()} of {3 * tour.stop_count} stars"</p>
    </header>
    <div class="stops">
      for index in 0..tour.stop_count { <Tile index={index} on.choose={choose(:stop(index))}/> }
    </div>
    <h2>"Or a new wild farm"</h2>
    <div class="forces">
      for force in Force.all {
        <button
          class="plain tile"
          aria-label={force.title}
          on.click={choose(:wild(force, travel.new_seed()))}
        >
          <strong>{force.title}</strong>
          <small>"{force.turbines} turbines, par {force.par}"</small>
        </button>
      }
    </div>
  </dialog.Dialog>
}

view Seasons(on.leave) {
  var diaries = shelf.diaries()
  live other_tabs = storage.watch(shelf.key_prefix, on.outside_change: @diaries = shelf.diaries())

  <div class="seasons">
    <button
      class="plain tile"
      aria-label="New season"
      on.click={
        travel.go_to_new_season()
        on.leave()
      }
    >
      <strong>"New season"</strong>
      <small>"Seven farms, five spares, one try"</small>
    </button>
    if diary.last_unfinished(@diaries) is some(last) {
      <button
        class="plain tile"
        aria-label="Continue season {last.number}"
        on.click={
          travel.go_to(:season(last.number))
          on.leave()
        }
      >
        <strong>"Continue season {last.number}"</strong>
        <small>{words.progress(last)}</small>
      </button>
    }
  </div>
  if diary.best(@diaries) is some(best) {
    <p class="best">"Your best is season {best.number}: {words.standing(best)}."</p>
  }
}

view Tile(index: StopIndex, on.choose) {
  live stop = tour.stops[index]
  live is_current = play.place == :stop(index)

  <button
    class="plain tile"
    aria-current={@is_current}
    autofocus={@is_current}
    on.click={on.choose()}
  >
    <Plan stop={@stop}/>
    <strong>"{index + 1}. {@stop.title}"</strong>
    <StarRow stars={scores.logbook.stars(:stop(index))}/>
  </button>
}

// A farm from above, with a dot for each turbine.
view Plan(stop: tour.Stop) {
  live pads = stop.puzzle().start.pads()
  live right = @pads.map(pad => pad.column).max() else 0
  live left = @pads.map(pad => pad.column).min() else 0
  live depth = @pads.map(pad => pad.row).max() else 0

  <svg viewBox="-10 -6 20 12" aria-hidden="true">
    for i, pad in @pads key i {
      <circle cx={2 * pad.column - @left - @right} cy={1.2 * F64(2 * pad.row - @depth)} r="0.85"/>
    }
  </svg>
}
