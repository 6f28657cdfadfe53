// How a boat leaves its course to keep clear of other boats, and of the land. No claim depends on
// this. Distances are in meters, and are to the middle of a deck unless they say otherwise.
//
// The numbers were tuned together, by playing many crowded games. After changing one, give the
// tests some minutes with `stet test site/src/world --for 5m`.
import shading { Vec2, smoothstep }
import ../chart/islands
import ../chart/path { Pose }
import ../rules/ports { Port }
import ./hull { Hull }
import ./voyage { Voyage }

const fastest_sidestep: F32 = 22

// Boats begin to push each other away at a little more than the longest hull, and push their
// hardest at about the widest deck. That's above the fastest sidestep, so it outweighs the pull
// back to the course.
const wary_distance: F32 = 44
const alarming_distance: F32 = 16
const hardest_push: F32 = 50

// This is just over the longest diagonal of a deck, so two that overlap are always crowded.
const crowded_distance: F32 = 33

// A boat that's edging round another goes sideways at up to this many times its speed away.
const edging_ratio: F32 = 1.2

// A waiting boat comes back by this part of its sidestep each second, at no more than this speed.
const waiting_return_rate: F32 = 0.3
const waiting_return_speed: F32 = 3

// A waiting boat keeps this far from the smooth coast, which is over half of the longest hull, and
// this far from each berth, which leaves room for a boat that's lying there. A rate is its speed
// for each meter that it's too close.
const waiting_shore_room: F32 = 24
const shore_rate: F32 = 2
const waiting_berth_room: F32 = 45
const berth_rate: F32 = 4

// A boat that's at its berth is about this far from the pier head.
const berth_distance: F32 = 15

// Within this distance of a pier head, a course is square to the pier, and a boat has to hold it.
// Each meter beyond that allows some leeway, which is given up gently on the way in.
const holding_distance: F32 = 26
const leeway_leaving: F32 = 2
const leeway_arriving: F32 = 0.9

// The whole of a hull keeps this far from the smooth coast. That's more than the drawn coast ever
// juts out, and less than a berth allows.
const sea_room: F32 = 5

// A hull is clear once a push is too small to see, and is wedged if it isn't after this many.
const least_push: F32 = 0.05
const most_pushes = 30

// `sidestep` is how far the boat is from where its voyage would have it.
pub type Helm { pub readonly sidestep: Vec2 = Vec2.zero(), seconds_crowded: F32 = 0 }

pub fn Helm.new() -> Helm { Helm {} }

pub fn Helm.pose(self, voyage: Voyage) -> Pose {
  on_course = voyage.pose()
  Pose { at: on_course.at + @sidestep, heading: on_course.heading }
}

// Edges away from boats that are too close, and otherwise comes back to its course. A boat that's
// waiting for a berth is in no hurry to, so a crowd of them spreads out over the sound.
pub fn Helm.give_way(edit self, voyage: Voyage, id: Int, others: [Pose], seconds: F32) {
  here = @pose(voyage).at
  var velocity = if voyage.is_held {
    at_most(@sidestep * -waiting_return_rate, waiting_return_speed) + toward_open_water(here)
  } else {
    @sidestep * -1
  }

  // Two that are waiting can pin each other between the shore and the end of their leeway. So each
  // also edges round the other, first one way and then, if that doesn't free it, the other way.
  is_crowded = voyage.is_held and others.any(other => (here - other.at).length() < crowded_distance)
  @seconds_crowded = if is_crowded { @seconds_crowded + seconds } else { 0 }
  edging = shading.sin(@seconds_crowded) * edging_ratio
  for other in others {
    // Boats that were bought together can start at the very same place, so their ids part them.
    away = (here - other.at).normalize() else shading.direction(F32(id))
    push = smoothstep(wary_distance, alarming_distance, (here - other.at).length()) * hardest_push
    velocity += (away - away.perpendicular() * edging) * push
  }

  @sidestep = at_most(@sidestep + at_most(velocity, fastest_sidestep) * seconds, leeway(voyage))
}

// How fast a waiting boat backs away from the shore, and from the berths, which it mustn't be
// crowded into.
fn toward_open_water(place: Vec2) -> Vec2 {
  var clear = place
  for land in islands.all_land {
    clear += land.way_off_smooth_coast(clear, waiting_shore_room)
  }

  var velocity = (clear - place) * shore_rate
  for port in Port.all {
    from_berth = place - islands.island(port).pier_head().place(berth_distance)
    too_close = max(waiting_berth_room - from_berth.length(), 0)
    velocity += from_berth.normalize_or_zero() * (too_close * berth_rate)
  }

  velocity
}

// How far a boat may be from its course. Close to a pier it has none, and the others give way.
fn leeway(voyage: Voyage) -> F32 {
  leaving = (voyage.along - holding_distance) * leeway_leaving
  arriving = (voyage.to_go() - holding_distance) * leeway_arriving
  max(min(leaving, arriving), 0)
}

fn at_most(vector: Vec2, length: F32) -> Vec2 {
  vector.normalize_or_zero() * min(vector.length(), length)
}

// Puts the whole hull on the water at once. One that's wedged goes back to its course, which is
// clear all the way, and may be seen to jump.
pub fn Helm.keep_off_land(edit self, voyage: Voyage, hull: Hull) {
  way = way_clear_of_smooth_coasts(hull, @pose(voyage))
  @sidestep = if way is some(found) { @sidestep + found } else { Vec2.zero() }
}

// How far a boat has to be moved for the whole of it to have sea room. This is none if it's wedged
// between pieces of land.
fn way_clear_of_smooth_coasts(hull: Hull, boat: Pose) -> Vec2? {
  reach = shading.vec2(hull.length, hull.beam).length() / 2 + sea_room
  var way = Vec2.zero()
  for _ in 0..most_pushes {
    moved = Pose { at: boat.at + way, heading: boat.heading }
    near = islands.land_near(moved.place(hull.ahead), reach)
    if near.is_empty() { return way }
    pushes = soundings(hull, moved)
      .flat_map(place => near.map(land => land.way_off_smooth_coast(place, sea_room)))
    push = pushes.max_by(it => it.length_squared()) else panic("there are soundings")
    way += push
    if push.length() < least_push { return way }
  }

  none
}

// Places round a hull's box and along its middle, too close together for a skerry to come between.
fn soundings(hull: Hull, boat: Pose) -> List<Vec2> {
  var places = List<Vec2>()
  for along in -4..=4 {
    for across in -2..=2 {
      if along.abs() < 4 and across.abs() == 1 { continue }
      places.push(
        boat.place(hull.ahead + hull.length * F32(along) / 8, hull.beam * F32(across) / 4)
      )
    }
  }

  places
}
