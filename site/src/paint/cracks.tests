test "a crack wanders to both sides of its column, and stays within its quad" {
  for column in 0..grid.columns {
    x = F32(column) + 0.5
    strays = List.filled_by(grid.rows, row => course(x, F32(row)) - x)
    expect strays.any(stray => stray < -2) and strays.any(stray => stray > 2)
    expect strays.all(stray => stray.abs() < reach - 4)
  }
}
