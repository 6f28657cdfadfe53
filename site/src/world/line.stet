// A queue as it stands on the road. The rules say who's in it, and this says where each one is.
import ../chart/islands { Island }
import ../chart/path { Path, Pose }
import ../rules/vehicles { Vehicle }

pub const road_speed: F32 = 27

// The queue keeps this far to one side of the road, so that those who are called can pass it.
const lane_offset: F32 = 1.6
const stop_line: F32 = 3

// `along` is how far down the road the middle of the vehicle is. While that's negative, it's still
// out of sight in the village.
pub data Waiting { vehicle: Vehicle, along: F32, speed: F32 = road_speed }

fn Waiting.half_length(self) -> F32 { F32(@vehicle.kind.meters) / 2 }

pub type Line { road: Path, hand: F32, pub readonly waiting: List<Waiting> = [] }

pub fn Line.new(land: Island) -> Line { Line { road: land.road_down(), hand: land.hand } }

// How many meters of vehicles fit between the pier and the village.
pub fn Line.capacity(self) -> Int { (@road.length() - stop_line).to_int_clamped(0, 1000) }

pub fn Line.pose_of(self, waiting: Waiting) -> Pose {
  @road.pose_at(waiting.along).moved(0, lane_offset * @hand)
}

pub fn Line.join(edit self, vehicle: Vehicle) {
  tail = @waiting.last().map(last => last.along - last.half_length()) else @road.length()
  @waiting.push(Waiting { vehicle, along: min(tail - F32(vehicle.kind.meters) / 2, 0) })
}

// Each vehicle closes up on the one ahead, and brakes as the gap shrinks.
pub fn Line.step(edit self, seconds: F32) {
  var tail = @road.length() - stop_line
  for edit waiting in @waiting {
    gap = max(tail - waiting.half_length() - waiting.along, 0)
    waiting.speed = min(waiting.speed + 40 * seconds, min(road_speed, gap * 4))
    waiting.along += min(waiting.speed * seconds, gap)
    tail = waiting.along - waiting.half_length()
  }
}
