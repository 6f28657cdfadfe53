// What stands on the islands: houses, woods and lighthouses.
import math { tau }
import shading { Vec2, direction, noise, random }
import ../rules/ports { Port }
import ./islands { Island }
import ./path { Path, Pose }

pub data House { pose: Pose, length: F32, port: Port }
pub data Tree { at: Vec2, radius: F32, shade: F32 }

pub const lighthouses: List<Vec2> = [0, 5, 7].map(k => islands.skerries[k].center)

// The larger headlands are kept clear of trees, for grazing.
pub const pastures: List<Island> = islands.headlands.filter(land => land.radius >= 15)

// The houses line both sides of the road, near where its two halves meet.
pub fn village(port: Port) -> List<House> {
  land = islands.island(port)
  roads = [land.road_down(), land.road_up()]
  (down, up) = (roads[0], roads[1])
  var houses = List<House>()
  for k in -3..=3 {
    along = F32(k) * 7.4
    street = if k < 0 { up.pose_at(up.length() + along) } else { down.pose_at(along) }
    for row in [F32(-7.6), 7.6, -14.5, 14.5] {
      seed = Int(port) * 1000 + k * 50 + row.to_int_clamped()
      pose = street.moved(0, row + random(seed) - 0.5).turned((random(seed + 500) - 0.5) * 0.3)
      is_wanted = random(seed + 900) > F32(k.abs()) * 0.12 + (row.abs() - 7.6) * 0.04
      is_free = houses.all(other => (other.pose.at - pose.at).length() > 6.3)
      if is_wanted and is_free and is_open_ground(pose.at, roads, 6.2) {
        houses.push(House { pose, length: 4.6 + random(seed + 77) * 1.6, port })
      }
    }
  }

  houses
}

// Trees grow in clumps, wherever nothing has been built.
pub fn woods(houses: [House]) -> List<Tree> {
  roads =
    Port.all.flat_map(port => [islands.island(port).road_down(), islands.island(port).road_up()])
  var trees = List<Tree>()
  for i, land in islands.green_land {
    for k in 0..(land.radius * land.radius / 7).to_int_clamped(0, 1000) {
      seed = i * 10_000 + k * 4
      at = land.center
        + direction(random(seed) * tau) * (random(seed + 1).sqrt() * land.radius * 1.1)
      if noise(at * 0.06) + random(seed + 2) * 0.22 < 0.64 { continue }
      is_free = houses.all(house => (house.pose.at - at).length() > 5.5)
        and pastures.all(pasture => pasture.smooth_inland(at) < 3)
        and trees.all(tree => (tree.at - at).length() > 2.6)
      if is_free and is_open_ground(at, roads, 6.4) {
        trees.push(Tree { at, radius: 1.6 + random(seed + 3) * 1.1, shade: random(seed + 2) })
      }
    }
  }

  trees
}

// Whether a place is above the beach, and at least `clearance` from the middle of each road.
pub fn is_open_ground(at: Vec2, roads: [Path], clearance: F32) -> Bool {
  islands.green_land.any(land => land.smooth_inland(at) > 5.5)
    and roads.all(road => road.distance_to(at) > clearance)
}
