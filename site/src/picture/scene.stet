// Paints one frame, from back to front.
import browser
import ../rules/farm { Outcome, Turbine }
import ../words
import ./backdrop
import ./brush { Pen, placed }
import ./camera { Camera, Point, spot_of }
import ./dial
import ./island { Island }
import ./motion { Motion }
import ./turbine
import ./wakes

// A cascade to draw, as far downwind as the row `front`.
pub data Cascade {
  outcomes: List<Outcome>,
  front: F64 = F64.infinity(),
  strength: F64 = 1.0,
  is_preview: Bool = false,
}

// All that the picture needs to know about the game.
pub data Scene { camera: Camera, island: Island, turbines: List<Turbine>, cascade: Cascade? }

pub fn Scene.paint(self, pen: Pen, size: Point, motion: Motion) {
  pen.line_cap = :round
  pen.line_join = :round
  backdrop.draw_sky(pen, size, @camera.horizon, 0.0)
  backdrop.draw_sea(pen, size, @camera.horizon, 0.0, motion.seconds)
  @island.draw(pen, @camera, motion.seconds)
  @draw_wakes(pen, motion.seconds)
  for i, head in motion.heads {
    @at_turbine(pen, i, () => {
      turbine.draw_shadow(pen)
      dial.draw(pen, head.yaw, @color(i))
      if @foreseen(i) is some(it) and it.effect.swing() is some(side) {
        dial.draw_swing(pen, it.facing, side)
      }
    })
  }

  for i, head in motion.heads {
    @at_turbine(pen, i, () => turbine.draw(pen, head, @color(i)))
  }

  for i in 0..@turbines.size {
    if @is_held(i) { @at_turbine(pen, i, () => dial.draw_standoff(pen)) }
    dial.draw_name(pen, words.name(i), @foot(i), @scale(i), @foreseen(i)?.effect.swing())
  }
}

// What the preview says will happen to a turbine.
fn Scene.foreseen(self, index: Int) -> Outcome? {
  cascade = try @cascade
  if cascade.is_preview { cascade.outcomes[index] } else { none }
}

fn Scene.is_held(self, index: Int) -> Bool {
  cascade = @cascade else return false
  cascade.outcomes[index].effect == :held and F64(@turbines[index].pad.row) <= cascade.front
}

fn Scene.draw_wakes(self, pen: Pen, seconds: F64) {
  cascade = @cascade else {
    for it in @turbines {
      for plume in wakes.plumes(it.pad, it.facing) { plume.draw_calm(pen, @camera, seconds) }
    }

    return
  }

  for it in cascade.outcomes {
    if it.effect.swing() is none { continue }
    for plume in wakes.plumes(it.pad, it.facing) {
      plume.draw_rough(pen, @camera, cascade.front, cascade.strength, seconds)
    }
  }
}

fn Scene.foot(self, index: Int) -> Point { @camera.project(spot_of(@turbines[index].pad)) }

fn Scene.scale(self, index: Int) -> F64 { @camera.scale(F64(@turbines[index].pad.row)) }

fn Scene.at_turbine(self, pen: Pen, index: Int, draw: fn()) {
  placed(pen, @foot(index), @scale(index), draw)
}

fn Scene.color(self, index: Int) -> Str { dial.color_for(@turbines[index].facing) }
