test "a wake is drawn over exactly the pads that it can strike" {
  facing = each(0..8)
  source = Pad { row: 0, column: 6 }
  for row in 1..=3 {
    for column in row % 2..=12 by 2 {
      is_covered = plumes(source, facing).any(plume => {
        along = F64(row)
        along < plume.length
          and plume.spot(along, -1.0).column < F64(column) < plume.spot(along, 1.0).column
      })

      expect is_covered == (wake.push(source, facing, Pad { row, column }) is not none)
    }
  }
}
