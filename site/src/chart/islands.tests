// Roughly how far a place is from the nearest smooth coast.
pub fn smooth_offshore(place: Vec2) -> F32 {
  all_land.map(land => -land.smooth_inland(place)).min() else panic("there's land")
}

test "each road keeps to dry land as far as the pier" {
  land = island(each(Port.all))
  for pose in land.road_down().poses(0, land.road_down().length() - pier_length - 4, 2) {
    expect land.smooth_inland(pose.at) > 6
  }

  for pose in land.road_up().poses(pier_length + 4, land.road_up().length(), 2) {
    expect land.smooth_inland(pose.at) > 6
  }
}

test "each island's two roads meet in its village" {
  land = island(each(Port.all))
  expect (land.road_up().place_at(999) - land.road_down().place_at(0)).length() < 0.01
}

test "each pier ends in the sea" {
  head = island(each(Port.all)).pier_head()
  expect all_land.all(land => land.smooth_inland(head.at) < -5)
}
