// Paints one frame, from back to front.
import browser
import ../rules/compass { stormward }
import ../rules/farm { Outcome, Turbine }
import ../words
import ./backdrop
import ./brush { Pen, placed }
import ./camera { Camera, Point, spot_of }
import ./dial
import ./island { Island }
import ./motion { Motion }
import ./turbine
import ./wakes

// A cascade to draw, as far downwind as the row `front`.
pub data Cascade { outcomes: List<Outcome>, front: F64, strength: F64 }

// All that the picture needs to know about the game.
pub data Scene { camera: Camera, island: Island, turbines: List<Turbine>, cascade: Cascade? }

pub fn Scene.paint(self, pen: Pen, size: Point, motion: Motion) {
  pen.line_cap = :round
  pen.line_join = :round
  backdrop.draw_sky(pen, size, @camera.horizon, 0.0)
  backdrop.draw_sea(pen, size, @camera.horizon, 0.0, motion.seconds)
  @island.draw(pen, @camera, motion.seconds)
  @draw_wakes(pen, motion.seconds)
  for i, head in motion.heads {
    @at_turbine(pen, i, () => {
      turbine.draw_shadow(pen)
      dial.draw(pen, head.yaw, @color(i))
    })
  }

  for i, head in motion.heads {
    @at_turbine(pen, i, () => turbine.draw(pen, head, @color(i)))
  }

  for i in 0..@turbines.size { dial.draw_name(pen, words.name(i), @foot(i), @scale(i)) }
}

fn Scene.draw_wakes(self, pen: Pen, seconds: F64) {
  for it in @turbines {
    for plume in wakes.plumes(it.pad, it.facing) { plume.draw_calm(pen, @camera, seconds) }
  }

  cascade = @cascade else return
  for it in cascade.outcomes {
    if it.effect.swing() is none { continue }
    for plume in wakes.plumes(it.pad, it.facing) {
      plume.draw_rough(pen, @camera, cascade.front, cascade.strength, seconds)
    }
  }
}

fn Scene.foot(self, index: Int) -> Point { @camera.project(spot_of(@turbines[index].pad)) }

fn Scene.scale(self, index: Int) -> F64 { @camera.scale(F64(@turbines[index].pad.row)) }

fn Scene.at_turbine(self, pen: Pen, index: Int, draw: fn()) {
  placed(pen, @foot(index), @scale(index), draw)
}

fn Scene.color(self, index: Int) -> Str {
  if @turbines[index].facing == stormward { dial.aligned_color } else { dial.crooked_color }
}
