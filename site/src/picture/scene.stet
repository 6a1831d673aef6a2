// Paints one frame, from back to front.
import browser
import ../rules/farm { Outcome, Turbine }
import ../words
import ./backdrop
import ./brush { Pen, placed, rgb }
import ./camera { Camera, Point, spot_of }
import ./dial
import ./island { Island }
import ./motion { Motion }
import ./squall
import ./turbine
import ./wakes

// A cascade to draw, as far downwind as the row `front`.
pub data Cascade {
  outcomes: List<Outcome>,
  front: F64 = F64.infinity(),
  strength: F64 = 1.0,
  is_preview: Bool = false,
}

// All that the picture needs to know about the game.
pub data Scene { camera: Camera, island: Island, turbines: List<Turbine>, cascade: Cascade? }

pub fn Scene.paint(self, pen: Pen, size: Point, motion: Motion) {
  pen.line_cap = :round
  pen.line_join = :round
  @draw_distance(pen, size, motion)
  @island.draw(pen, @camera, motion.seconds)

  // The squall darkens the land, but not the things on it that the player has to read.
  pen.fill_style = rgb(0x101c38).css(opacity: 0.3 * motion.weather.gloom())
  pen.fill_rect(0, 0, size.x, size.y)

  @island.draw_lanterns(pen, @camera, motion.weather.power)
  @draw_wakes(pen, motion.seconds)
  @draw_turbines(pen, motion)
  @draw_needles(pen, motion)
  @draw_labels(pen)
  squall.draw_rain(pen, size, motion.weather.rain, motion.seconds)
}

fn Scene.draw_distance(self, pen: Pen, size: Point, motion: Motion) {
  (weather, upwind) = (motion.weather, @camera.upwind())
  backdrop.draw_sky(pen, size, upwind.y, weather.gloom())
  squall.draw_rainbow(pen, upwind, size.x, weather.rainbow)
  backdrop.draw_sea(pen, size, upwind.y, weather.gloom(), motion.seconds)
  squall.draw_cloud(pen, upwind, max(size.x, 560.0), weather, motion.seconds)
}

// The nearest are drawn first, so that their blades and tails pass behind the dials upwind of them.
fn Scene.draw_turbines(self, pen: Pen, motion: Motion) {
  for i in 0..@turbines.size { @at_turbine(pen, i, () => turbine.draw_shadow(pen)) }
  for i in reverse 0..@turbines.size {
    @at_turbine(pen, i, () => {
      dial.draw_face(pen, @color(i))
      turbine.draw_halo(pen, motion.weather.power)
      turbine.draw(pen, motion.shaken(i), @color(i))
    })
  }
}

// A needle goes over its own tower, and over the preview of its swing.
fn Scene.draw_needles(self, pen: Pen, motion: Motion) {
  for i, head in motion.heads {
    @at_turbine(pen, i, () => {
      if @foreseen(i) is some(it) and it.effect.swing() is some(side) {
        dial.draw_swing(pen, it.facing, side)
      }

      dial.draw_needle(pen, head.yaw, @color(i))
    })
  }
}

fn Scene.draw_labels(self, pen: Pen) {
  for i in 0..@turbines.size {
    if @is_held(i) { @at_turbine(pen, i, () => dial.draw_standoff(pen)) }
    dial.draw_name(pen, words.name(i), @foot(i), @scale(i), @foreseen(i)?.effect.swing())
  }
}

// What the preview says will happen to a turbine.
fn Scene.foreseen(self, index: Int) -> Outcome? {
  cascade = try @cascade
  if cascade.is_preview { cascade.outcomes[index] } else { none }
}

fn Scene.is_held(self, index: Int) -> Bool {
  cascade = @cascade else return false
  cascade.outcomes[index].effect == :held and F64(@turbines[index].pad.row) <= cascade.front
}

fn Scene.draw_wakes(self, pen: Pen, seconds: F64) {
  cascade = @cascade else {
    for it in @turbines {
      for plume in wakes.plumes(it.pad, it.facing) { plume.draw_calm(pen, @camera, seconds) }
    }

    return
  }

  for it in cascade.outcomes {
    if it.effect.swing() is none { continue }
    for plume in wakes.plumes(it.pad, it.facing) {
      plume.draw_rough(pen, @camera, cascade.front, cascade.strength, seconds)
    }
  }
}

fn Scene.foot(self, index: Int) -> Point { @camera.project(spot_of(@turbines[index].pad)) }

fn Scene.scale(self, index: Int) -> F64 { @camera.scale(F64(@turbines[index].pad.row)) }

fn Scene.at_turbine(self, pen: Pen, index: Int, draw: fn()) {
  placed(pen, @foot(index), @scale(index), draw)
}

fn Scene.color(self, index: Int) -> Str { dial.color_for(@turbines[index].facing) }
