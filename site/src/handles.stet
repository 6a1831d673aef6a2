// The buttons that lie over the canvas. Each turbine has one to its left and one to its right.
import icons { Icon }
import ./cursor
import ./picture/camera { Camera, spot_of }
import ./picture/dial { Oval }
import ./play
import ./rules/compass { Side }
import ./rules/farm { Crank, Turbine }
import ./sound
import ./words

// A turbine's buttons are centered this many units up its tower.
const middle_height = 0.32

// An outline is this many pixels larger than what's painted, to take in the pixels at its edge.
const leeway = 0.7

// Only one of the buttons is in the Tab order, and the arrow keys move on from there.
var last_focused: Crank? = none

live tab_stop: Crank = if @last_focused is some(crank) and play.game.farm.has(crank) {
  crank
} else {
  Crank { turbine: 0, side: :left }
}

// If nothing is being pointed at, the first arrow key only shows where the cursor is.
pub fn steer(event: KeyEvent) {
  if event.alt or event.ctrl or event.meta { return }
  next = cursor.moved(play.aim else @tab_stop, event.key, play.game.farm.pads()) else return
  event.prevent_default()
  target = if play.aim is none { play.beckoning else @tab_stop } else { next }
  Window.focus(id_of(target))
  play.aim_at(target)
}

fn id_of(crank: Crank) -> HtmlName { "crank-{crank.turbine}-{crank.side.name}" }

pub view Handles(camera: Camera) {
  <div class="handles" role="group" aria-label="Turbines">
    for i, turbine in play.turbines key i {
      <Pair index={i} turbine={turbine} camera={camera}/>
    }
  </div>
}

// Together the buttons make a diamond. On staggered rows the diamonds tile the farm, and each one
// covers its own turbine from foot to hub. Its dial and its letter reach into its neighbors', so
// those are laid over all of the diamonds.
view Pair(index: Int, turbine: Turbine, camera: Camera) {
  live row = F64(turbine.pad.row)
  live scale = camera.scale(@row)
  live foot = camera.project(spot_of(turbine.pad))

  <div
    class="pair"
    role="group"
    aria-label={words.facing(index, turbine.facing)}
    style.left="{@foot.x - camera.column_width(@row)}px"
    style.top="{@foot.y - middle_height * @scale - camera.row_height(@row)}px"
    style.width="{2.0 * camera.column_width(@row)}px"
    style.height="{2.0 * camera.row_height(@row)}px"
    style.font-size="{max(@scale * 0.24, 20.0)}px"
  >
    for side in Side.all {
      <Handle crank={Crank { turbine: index, side }}>
        <Outline part="dial" ovals={dial.outline(turbine.facing, @scale)} scale={@scale}/>
        <Outline part="letter" ovals={[dial.badge(@scale)]} scale={@scale}/>
      </Handle>
    }
  </div>
}

// It's there to be pressed, and isn't seen. Each button keeps the half that's on its own side.
view Outline(part: Literal, ovals: [Oval], scale: F64) {
  <svg class="outline {part}" aria-hidden="true">
    for i, oval in ovals key i {
      <ellipse
        cx={oval.center.x}
        cy={oval.center.y + middle_height * scale}
        rx={oval.across + leeway}
        ry={oval.down + leeway}
      />
    }
  </svg>
}

// The tip of a finger or a pen leaves the button as it's lifted, just before its click. So
// leaving can't end its preview, or it would never get to make the crank.
fn is_tip(event: PointerEvent) -> Bool { event.touch or event.pen }

// A pen that slips as it's pressed isn't pointing, and its first press should only preview.
fn is_pointing(event: PointerEvent) -> Bool {
  not event.touch and not (event.pen and event.pressure > 0.0)
}

view Handle(crank: Crank, children: view()) {
  <button
    class="plain handle {crank.side.name}"
    id={id_of(crank)}
    tabindex={if crank == @tab_stop { 0 } else { -1 }}
    aria-label={words.order(crank)}
    aria-disabled={play.status != :playing}
    class.beckoning={play.beckoning == crank}
    class.aimed={play.previewed == crank}
    on.pointermove={if is_pointing(event) { play.aim_at(crank) }}
    on.pointerleave={if not is_tip(event) { play.look_away(crank) }}
    on.keyup={if event.key == "Tab" { play.aim_at(crank) }}
    on.focus={@last_focused = crank}
    on.blur={play.look_away(crank)}
    on.click={
      sound.unlock()
      play.press(crank, is_tip(event))
    }
  >
    children()
    <span class="arrow-frame">
      <span class="arrow">
        <Icon name={if crank.side == :left { icons.rotate_ccw } else { icons.rotate_cw }}/>
      </span>
    </span>
  </button>
}
