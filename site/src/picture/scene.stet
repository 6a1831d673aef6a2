// Paints one frame, from back to front.
import browser
import ./backdrop
import ./brush { Pen }
import ./camera { Camera, Point }
import ./island { Island }

pub fn paint(pen: Pen, size: Point, camera: Camera, island: Island, seconds: F64) {
  pen.line_cap = :round
  pen.line_join = :round
  backdrop.draw_sky(pen, size, camera.horizon, 0.0)
  backdrop.draw_sea(pen, size, camera.horizon, 0.0, seconds)
  island.draw(pen, camera, seconds)
}
