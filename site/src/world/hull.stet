// The measurements of a boat. A boat's pose is at the middle of its deck, and heads toward its bow.
import ../rules/models { Model }

pub const lane_width: F32 = 2.9
pub const ramp_length: F32 = 3

pub data Hull { deck_length: F32, deck_width: F32 }

pub fn Hull.of(model: Model) -> Hull {
  lanes = models.lane_lengths(model)
  Hull { deck_length: F32(lanes.max() else 0), deck_width: F32(lanes.size) * lane_width }
}

// How far the middle of a berthed boat is from the pier head.
pub fn Hull.standoff(self) -> F32 { @deck_length / 2 + ramp_length }

// How far the middle of a lane is to starboard.
pub fn Hull.lane_offset(self, lane: Int) -> F32 { (F32(lane) + 0.5) * lane_width - @deck_width / 2 }
