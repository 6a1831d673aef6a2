import ../rules/tour

test "every farm fits its frame, below the horizon" {
  frame = each(
    Frame { left: 360.0, width: 920.0, height: 720.0 },
    Frame { top: 50.0, width: 320.0, height: 300.0 },
    Frame { width: 800.0, height: 1400.0 },
  )

  pads = tour.stops[each(0..tour.stops.size)].puzzle().start.pads()
  camera = Camera(pads, frame)
  for pad in pads {
    foot = camera.project(spot_of(pad))
    half = camera.scale(F64(pad.row)) / 2.0
    expect frame.left < foot.x - half and foot.x + half < frame.left + frame.width
    expect camera.horizon < foot.y - half and foot.y + half < frame.top + frame.height
  }
}
