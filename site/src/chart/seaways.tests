test "every course keeps a boat's width from all land, once it has left the pier" {
  (from, to) = (each(Port.all), each(Port.all))
  if from == to { return }
  path = course(from, to)
  for pose in path.poses(20, path.length() - 20, 3) {
    expect islands.all_land.all(land => land.smooth_inland(pose.at) < -12)
  }
}

test "every course leaves and arrives square to the pier, with room to wait in between" {
  (from, to) = (each(Port.all), each(Port.all))
  if from == to { return }
  path = course(from, to)
  expect path.pose_at(25).heading.dot(islands.island(from).pier_head().heading) > 0.999
  expect path.pose_at(path.length() - 25).heading.dot(islands.island(to).pier_head().heading)
    < -0.999
  expect path.length() > 150
}
