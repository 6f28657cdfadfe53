test "every island has a village, and nothing is built on its roads" {
  port = each(Port.all)
  land = islands.island(port)
  houses = village(port)
  expect houses.size >= 6
  for road in [land.road_down(), land.road_up()] {
    for pose in road.poses(0, road.length(), 1) {
      expect houses.all(house => (house.pose.at - pose.at).length() > 5.5)
    }
  }
}
