// The measurements of a boat. A boat's pose is at the middle of its deck, and heads toward its bow.
import shading { Vec2 }
import ../chart/path { Pose }
import ../rules/models { Model }

pub const lane_width: F32 = 2.9
pub const ramp_length: F32 = 3

// `length` and `beam` are those of the whole boat, whose middle is `ahead` of its deck's.
pub data Hull { deck_length: F32, deck_width: F32, length: F32, beam: F32, ahead: F32 }

pub fn Hull.of(model: Model) -> Hull {
  lanes = models.lane_lengths(model)
  deck_length = F32(lanes.max() else panic("every model has lanes"))
  deck_width = F32(lanes.size) * lane_width
  (length, beam, ahead) = match model.ramps {
    :one_end => (deck_length + 11.4, deck_width + 3.4, F32(4.9))
    :both_ends => (deck_length + 2.4, deck_width + 5.6, F32(0))
  }

  Hull { deck_length, deck_width, length, beam, ahead }
}

// How far a place is outside the box that a boat fits in.
pub fn Hull.distance_to(self, boat: Pose, place: Vec2) -> F32 {
  offset = place - boat.place(@ahead)
  local = shading.vec2(offset.dot(boat.heading), offset.dot(boat.heading.perpendicular()))
  (local.abs() - shading.vec2(@length, @beam) / 2).max(Vec2.zero()).length()
}

// How far the middle of a berthed boat is from the pier head.
pub fn Hull.standoff(self) -> F32 { @deck_length / 2 + ramp_length }

// How far the middle of a lane is to starboard.
pub fn Hull.lane_offset(self, lane: Int) -> F32 { (F32(lane) + 0.5) * lane_width - @deck_width / 2 }
