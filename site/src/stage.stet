// The canvas, which fills the window, and the part of it that the farm is fitted into.
import browser
import ./handles { Handles }
import ./picture/camera { Camera, Frame, Point }
import ./picture/island { Island }
import ./picture/motion { Motion }
import ./picture/scene { Cascade, Scene }
import ./play

// A sharper picture than this costs a phone much more than it shows.
const most_pixel_ratio = 2.0

var field = Frame {}

live pads = play.game.puzzle.start.pads()
live camera = Camera(@pads, @field)
live island = Island(@pads)
live progress = F64(play.game.cranks.size) / F64(play.game.puzzle.moves_allowed())
live scene = Scene { camera: @camera, island: @island, turbines: play.turbines, cascade: cascade() }

fn cascade() -> Cascade? {
  if play.previewed is some(crank) {
    return Cascade { outcomes: play.game.farm.cascade(crank), is_preview: true }
  }

  replay = try play.replay
  Cascade { outcomes: replay.cascade, front: replay.front, strength: replay.strength() }
}

pub view Stage() {
  <canvas
    role="img"
    aria-label="A toy wind farm on an island"
    on.mount={await animate(element)}
  ></canvas>
  <div class="field" on.mount={follow_size(element)}></div>
  <Handles camera={@camera}/>
}

fn follow_size(element: HTMLElement) {
  ResizeObserver(_ => {
    @field = Frame {
      left: F64(element.offset_left),
      top: F64(element.offset_top),
      width: F64(element.offset_width),
      height: F64(element.offset_height),
    }
  }).observe(element)
}

fn animate(canvas: HTMLCanvasElement) {
  pen = canvas.get_context("2d") else return
  var motion = Motion(), last_frame = await Window.next_frame()
  loop {
    now = await Window.next_frame()

    // A hidden tab gets no frames, so a long gap counts as a short one.
    seconds = min(now - last_frame, 250.0) / 1000.0
    last_frame = now
    play.advance(seconds)
    motion.follow_turbines(play.turbines.map(turbine => turbine.facing), seconds)
    motion.follow_weather(play.status, @progress, seconds)
    if not Window.matches_media("(prefers-reduced-motion: reduce)") { motion.stir(seconds) }
    if @field.height > 0.0 { @scene.paint(pen, fit(canvas, pen), motion) }
  }
}

// Gives the canvas as many pixels as it covers, and returns its size in CSS pixels.
fn fit(canvas: HTMLCanvasElement, pen: CanvasRenderingContext2D) -> Point {
  ratio = min(window.device_pixel_ratio, most_pixel_ratio)
  size = Point { x: F64(canvas.client_width), y: F64(canvas.client_height) }
  (width, height) = ((size.x * ratio).to_int_clamped(), (size.y * ratio).to_int_clamped())
  if canvas.width != width { canvas.width = width }
  if canvas.height != height { canvas.height = height }
  pen.set_transform(ratio, 0, 0, ratio, 0, 0)
  size
}
