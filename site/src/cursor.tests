import ./rules/sketches { sketch }

fn after(turbine: Int, side: Side, key: Str) -> (Int, Side)? {
  crank = try moved(Crank { turbine, side }, key, sketch(".0.\n0.0\n...\n0..").pads())
  (crank.turbine, crank.side)
}

expect after(0, :left, "ArrowRight") == (0, :right) and after(0, :right, "ArrowRight") == (1, :left)
expect after(0, :left, "ArrowLeft") == (0, :left) and after(0, :left, "End") == (3, :right)
expect after(0, :left, "ArrowDown") == (1, :left) and after(0, :right, "ArrowDown") == (2, :right)
expect after(2, :right, "ArrowDown") == (3, :right) and after(0, :left, "ArrowUp") == (0, :left)
expect after(0, :left, "a") is none
