import shading { vec2 }

const corner = [vec2(0, 0), vec2(10, 0), vec2(10, 20)]

test "a path is measured along its legs, and stops at its ends" {
  path = Path.new(corner)
  expect path.length() == 30
  expect path.pose_at(15) == Pose { at: vec2(10, 5), heading: vec2(0, 1) }
  expect path.pose_at(-4) == Pose { at: vec2(0, 0), heading: vec2(1, 0) }
  expect path.pose_at(99) == Pose { at: vec2(10, 20), heading: vec2(0, 1) }
}

test "a smooth path keeps its ends, and cuts its corner" {
  path = Path.smooth(corner)
  expect path.place_at(0) == corner[0] and path.place_at(30) == corner[2]
  expect 1 < path.distance_to(corner[1]) < 4
}

test "south is on the right of someone who's heading east" {
  expect Pose { at: vec2(1, 1), heading: vec2(1, 0) }.place(2, 3) == vec2(3, 4)
}
