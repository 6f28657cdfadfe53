// A boat's passage from one pier to the next.
import math { pi }
import shading { smoothstep, sqrt }
import ../chart/path { Path, Pose }
import ../chart/seaways
import ../rules/deck { Deck }
import ../rules/lane { End }
import ./hull { Hull }

const cruising_speed: F32 = 25
const swinging_speed: F32 = 10
const acceleration: F32 = 11
const braking: F32 = 24

// A boat with one ramp swings round between these distances from the pier, and backs in.
const swing_start: F32 = 62
const swing_end: F32 = 32

// `along` is how far the middle of the boat is from the pier that it left by its end `last_ramp`.
// It `is_held` while another boat has the berth ahead.
pub type Voyage {
  pub readonly course: Path,
  standoff: F32,
  last_ramp: End,
  has_to_swing: Bool,
  pub readonly along: F32,
  pub readonly speed: F32 = 0,
  pub readonly is_held: Bool = false,
}

// Sets off for the deck's next call. With `head_start`, it has that part of the way behind it.
pub fn Voyage.new(deck: Deck, hull: Hull, head_start: F32 = 0) -> Voyage {
  course = seaways.course(deck.port(), deck.itinerary[1])
  Voyage {
    course,
    standoff: hull.standoff(),
    last_ramp: deck.ramp(),
    has_to_swing: deck.ramps == :one_end,
    along: max(hull.standoff(), course.length() * head_start),
  }
}

// How far the middle of the boat is from the pier ahead.
pub fn Voyage.to_go(self) -> F32 { @course.length() - @along }

pub fn Voyage.is_over(self) -> Bool { @to_go() <= @standoff + 0.01 }

// Sails on, but stops short if `boats_ahead` others are to have the berth first.
pub fn Voyage.step(edit self, seconds: F32, boats_ahead: Int) {
  waiting_place = max(@course.length() - 52 - 34 * F32(boats_ahead), 60)
  stop = if boats_ahead == 0 { @course.length() - @standoff } else { waiting_place }
  room = max(stop - @along, 0)
  var limit = min(cruising_speed, sqrt(room * acceleration * 1.4))
  if @has_to_swing and @to_go() > swing_end {
    limit = min(limit, swinging_speed + max(@to_go() - swing_start, 0) * 0.5)
  }

  @speed = shading.clamp(limit, @speed - braking * seconds, @speed + acceleration * seconds)
  @is_held = boats_ahead > 0
  @along += min(@speed * seconds, @to_go() - @standoff)
}

// Where the boat is, heading the way that it's moving.
pub fn Voyage.track(self) -> Pose { @course.pose_at(@along, span: 18) }

// Where the boat is, heading the way that its bow points.
pub fn Voyage.pose(self) -> Pose {
  if @has_to_swing {
    return @track().turned(pi * smoothstep(swing_start, swing_end, @to_go()))
  }

  if @last_ramp == :stern { @track() } else { @track().reversed() }
}
