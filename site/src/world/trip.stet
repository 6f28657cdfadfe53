// A vehicle that's driving on or off a boat.
import math { pi }
import shading { smoothstep }
import ../chart/path { Path, Pose }
import ../rules/vehicles { Vehicle }

// How far a vehicle that has backed off a boat goes while it turns round.
pub const turning_distance: F32 = 8

// `pier_head` is how far along its way the vehicle crosses the end of the pier. While `along` is
// negative, it's waiting for its turn to move.
pub data Trip {
  vehicle: Vehicle,
  way: Path,
  pier_head: F32,
  is_backing: Bool = false,
  along: F32 = 0,
}

pub fn Trip.is_over(self) -> Bool { @along >= @way.length() }

pub fn Trip.pose(self) -> Pose {
  pose = @way.pose_at(@along)
  if not @is_backing { return pose }
  pose.turned(pi * smoothstep(turning_distance, 0, @along - @pier_head - 2))
}

// Holds each trip back for just long enough that they cross the pier head in single file, in order.
pub fn stagger(edit trips: List<Trip>) {
  claim trips.map(trip => trip.vehicle) == (old trips).map(trip => trip.vehicle)

  var clear_at: F32 = 0
  for edit trip in trips {
    half_length = F32(trip.vehicle.kind.meters) / 2 + (if trip.is_backing { 2 } else { 0.5 })
    crossing = max(trip.pier_head, clear_at + half_length)
    trip.along = trip.pier_head - crossing
    clear_at = crossing + half_length
  }
}
