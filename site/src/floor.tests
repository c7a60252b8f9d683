test "the floor drops by its slope, and tilts to match" {
  floor = Floor(List.filled(20, 75))

  // A slope of 75% is a 3-4-5 triangle, and ten paces are 80 cm.
  stance = floor.stance(10.0)
  expect stance.transform() == "translate(64 48) rotate(36.87)"
  expect floor.stance_under(32.0).at.y.is_near(24.0, 0.01)
}

test "the floor is level beyond its ends" {
  floor = Floor([0, -50, -50, 0])
  expect floor.stance(-5.0).transform() == "translate(-40 0) rotate(0)"
  expect floor.stance(9.0).at == Point { x: floor.end().x + 40.0, y: floor.end().y }
  expect floor.end().y < 0.0
}
