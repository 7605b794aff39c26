test "lather loosens the tires on its own tile, down to three tenths of their grip" {
  var floor = Floor()
  floor.add_lather(xy(3.2, 7.9), 0.5)
  expect floor.grip_at(xy(3.9, 7.1)).is_near(0.65, 1e-9) and floor.grip_at(xy(4.0, 7.1)) == 1.0
  expect floor.tiles.find(0.5).map(tile_center) == xy(3.5, 7.5)
  floor.add_lather(xy(3.2, 7.9), 9.0)
  expect floor.grip_at(xy(3.9, 7.1)).is_near(0.3, 1e-9)
}

test "lather drains away in 45 seconds" {
  var floor = Floor()
  floor.add_lather(xy(1, 1), 1.0)
  floor.drain(44.0)
  expect floor.grip_at(xy(1, 1)) < 1.0
  floor.drain(2.0)
  expect floor == Floor()
}

test "lather that falls outside the hall is lost" {
  var floor = Floor()
  outside = each(xy(-0.1, 5), xy(52, 5), xy(5, -0.1), xy(5, 24))
  floor.add_lather(outside, 1.0)
  expect floor == Floor() and floor.grip_at(outside) == 1.0
}
