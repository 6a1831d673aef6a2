// The dialog that explains the rules.
import icons { Icon }
import widgets/dialog
import ./rules/compass { Facing }
import ./rules/wake

pub view Help(on.close, children: view()) {
  <dialog.Dialog class="help" aria-label="How to play" on.close={on.close()}>
    <header>
      <h2>"How to play"</h2>
      <button class="ghost icon" aria-label="Close" on.click={on.close()}>
        <Icon name={icons.x}/>
      </button>
    </header>
    <p>
      "Turn every turbine to face the storm before the squall arrives. Each move cranks one turbine "
      "a notch left or right, of the eight on its dial."
    </p>
    <p>"A turbine that swings throws a rough wake, which leans to the side that it now faces."</p>
    <div class="figures">
      <Figure facing={7} caption="One notch left"/>
      <Figure facing={0} caption="Facing the storm"/>
      <Figure facing={2} caption="Side-on, to the right"/>
    </div>
    <ul>
      <li>
        "Whatever a wake strikes swings a notch the way it's pushed, and throws a wake of its own."
      </li>
      <li>"No turbine swings more than one notch in a move, however many wakes strike it."</li>
      <li>"Equal wakes from opposite sides cancel exactly."</li>
      <li>"Par earns three stars, and each move over par costs one."</li>
      <li>
        "Once you're caught, or a hint says that it's too late, Rewind takes you back to where the "
        "farm could still be won, and shows the hint there."
      </li>
      <li>"Undo, Rewind and hints are free on the tour and on wild farms."</li>
    </ul>
    <h3>"Storm seasons"</h3>
    <p>
      "A season is seven wild farms in a row, for up to 21 stars. Start one from Farms, and send a "
      "friend its address to give them the same seven."
    </p>
    <ul>
      <li>
        "You have five spares for the whole season. Undo, Restart and Hint cost one each, and "
        "Rewind costs two. A hint that you've paid for is free until you make a move or take one back."
      </li>
      <li>"A win is final. If you're caught, pay to take moves back, or go on with no stars."</li>
      <li>"You get one try. This browser keeps each season just as you left it."</li>
    </ul>
    <h3>"Keys"</h3>
    <p>"The arrow keys choose a crank, and Enter makes it."</p>
    children()
  </dialog.Dialog>
}

// A turbine from above, and the two places that its wake strikes.
view Figure(facing: Facing, caption: Str) {
  live lane = wake.lane(facing)
  live shift = -2.5 * F64(@lane[1].columns) * F64(@lane[1].rows - 1)

  <figure>
    <svg viewBox="-22 -6 44 27" aria-hidden="true">
      <g transform="translate({@shift} 0)">
        for i, place in @lane key i {
          <line class.left={place.columns < 0} x2={5 * place.columns} y2={8 * place.rows}/>
        }
        for i, place in @lane key i {
          <circle cx={5 * place.columns} cy={8 * place.rows} r="2.4"/>
        }
        <circle r="4"/>
        <path
          d="M 0 -5 L 2 1.5 H -2 Z"
          transform="rotate({45 * facing})"
          class.aligned={facing == 0}
        />
      </g>
    </svg>
    <figcaption>{caption}</figcaption>
  </figure>
}
