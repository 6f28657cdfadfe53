import ../chart/islands

test "the whale only comes up in deep water" {
  haunt = each(haunts)
  expect islands.all_land.all(land => land.smooth_inland(haunt) < -24)
}

test "the sheep keep their feet dry" {
  var sketch = Shapes()
  add_sheep(edit sketch, F32(each(0..20)) * 7)
  expect sketch.size > 50
  expect sketch.all(shape => islands.green_land.any(land => land.smooth_inland(shape.pose.at) > 3))
}
