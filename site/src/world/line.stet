// A queue as it stands on the road. The rules say who's in it, and this says where each one is.
import shading { Vec2 }
import ../chart/islands { Island }
import ../chart/path { Path, Pose }
import ../rules/loader { Decision, Refusal, Verdict }
import ../rules/vehicles { Vehicle }

part proofs/line

pub const road_speed: F32 = 27

// A vehicle never brakes to less than this, or it would never quite close a gap.
const creeping_speed: F32 = 0.5
const backing_speed: F32 = 14

// Those who are being passed leave this much room to spare, for a party to pull in by.
const swinging_room: F32 = 6
const pulling_in_seconds: F32 = 0.4

// The queue keeps this far to one side of the road, so that those who are called, or waved up, can
// pass it.
const lane_offset: F32 = 1.6
const stop_line: F32 = 3

// `along` is how far down the road the middle of the vehicle is. While that's negative, it's still
// out of sight in the village. `aside` is 1 while it's on the other side of the road, passing the
// queue, and falls to 0 as it pulls in. `verdict` is the latest from a boat that was going its way.
// That gives the reason for its badge, and is a refusal just when the vehicle is in the queue's
// `left_behind`. Pier claims that the two agree.
pub data Waiting {
  vehicle: Vehicle,
  along: F32,
  aside: F32 = 0,
  speed: F32 = road_speed,
  verdict: Verdict? = none,
}

pub fn Waiting.is_called(self) -> Bool { @verdict is some(:board(_, _)) }
pub fn Waiting.was_left(self) -> Bool { @verdict is some(:refused(_)) }

pub fn Waiting.refusal(self) -> Refusal? {
  if @verdict is some(:refused(reason)) { reason } else { none }
}

fn Waiting.half_length(self) -> F32 { F32(@vehicle.kind.meters) / 2 }
fn Waiting.nose(self) -> F32 { @along + @half_length() }
fn Waiting.tail(self) -> F32 { @along - @half_length() }
fn Waiting.is_passing(self) -> Bool { @aside == 1 }

// `lane` is the side of the road on which the queue stands.
pub type Line { lane: Path, hand: F32, pub readonly waiting: List<Waiting> = [] }
  claim every method except [hear] {
    every vehicle: Vehicle { @has_badge_on(vehicle) == old @has_badge_on(vehicle) }
  }

pub spec fn Line.has_badge_on(self, vehicle: Vehicle) -> Bool {
  @waiting.any(it => it.vehicle == vehicle and it.was_left())
}

// Those on a stretch of the road who haven't been called aboard, from the front.
spec fn queued_in(stretch: [Waiting]) -> [Vehicle] {
  stretch.filter(it => not it.is_called()).map(it => it.vehicle)
}

pub spec fn Line.queued(self) -> [Vehicle] { queued_in(@waiting) }

pub fn Line.new(land: Island) -> Line {
  claim result.waiting.is_empty()

  road = land.road_down()
  beside = road.poses(0, road.length(), 1).map(pose => pose.place(0, lane_offset * land.hand))
  Line { lane: Path.new(beside), hand: land.hand }
}

// How many meters of vehicles fit between the pier and the village.
pub fn Line.capacity(self) -> Int { (@lane.length() - stop_line).to_int_clamped(0, 1000) }

pub fn Line.pose_of(self, waiting: Waiting) -> Pose {
  in_line = @lane.pose_at(waiting.along, span: waiting.half_length() * 1.5)
  if waiting.aside == 0 { return in_line }
  swerve = waiting.aside * (1 - waiting.aside)
  in_line.moved(0, -2 * lane_offset * @hand * waiting.aside).turned(swerve * @hand)
}

pub fn Line.join(edit self, vehicle: Vehicle) {
  claim @waiting.size == old @waiting.size + 1
  claim identical(@waiting[..old @waiting.size], old @waiting)
  claim @waiting.last() is some(last) and last.vehicle == vehicle and last.verdict is none
  claim @queued() == old @queued() + [vehicle]

  @waiting.push(@newcomer(vehicle, @waiting.size))
}

// A vehicle that's about to leave the village, behind the first `at` of those in the line.
fn Line.newcomer(self, vehicle: Vehicle, at: Size) -> Waiting {
  tail = @waiting[..at].last().map(last => last.tail()) else @lane.length()
  along = min(tail - F32(vehicle.kind.meters) / 2, 0)
  Waiting { vehicle, along, aside: if at < @waiting.size { 1 } else { 0 } }
}

// Gives a vehicle this place among those who haven't been called. It has yet to drive there.
pub fn Line.wave_up(edit self, vehicle: Vehicle, place: Size) {
  proved require place <= @queued().size
  claim @queued() == (old @queued())[..place] + [vehicle] + (old @queued())[place..]
  claim every waiting in @waiting {
    not waiting.is_called() or (old @waiting).any(it => identical(it, waiting))
  }

  var at: Size = 0, ahead = 0
  while ahead < place {
    invariant at <= @waiting.size and queued_in(@waiting[..at]).size == ahead <= place

    if not @waiting[at].is_called() { ahead += 1 }
    at += 1
  }

  @waiting.insert(at, @newcomer(vehicle, at))
}

// Whether each vehicle has the verdict that was given on it, or else the one that it had before, if
// the boat wasn't going its way.
pub spec fn Line.has_heard(self, before: Line, decisions: [Decision]) -> Bool {
  @waiting.size == before.waiting.size == decisions.size and every i, decision in decisions {
    @waiting[i].vehicle == decision.vehicle == before.waiting[i].vehicle
      and @waiting[i].verdict
        == if decision.verdict is :not_this_way {
          before.waiting[i].verdict
        } else {
          some(decision.verdict)
        }
  }
}

// The decisions are in the order of the line.
pub fn Line.hear(edit self, decisions: [Decision]) {
  require decisions.size == @waiting.size
  proved require decisions.map(it => it.vehicle) == @queued()
  proved require every waiting in @waiting { not waiting.is_called() }
  claim @has_heard(old self, decisions)
  claim @queued() == decisions.filter(it => not it.is_boarding()).map(it => it.vehicle) by {
    same_left(@waiting, decisions)
  }

  for i, decision in decisions {
    if decision.verdict != :not_this_way { @waiting[i].verdict = decision.verdict }
  }
}

// The way that a vehicle takes when it's called: out of the queue, and past it to the pier.
pub fn Line.way_down(self, waiting: Waiting) -> List<Vec2> {
  var way: List<Vec2> = [@pose_of(waiting).at]
  (from, to) = (max(waiting.along, 0) + 5, @lane.length() - 4)
  if from < to {
    way.extend(@lane.poses(from, to, 4).map(pose => pose.place(0, -2 * lane_offset * @hand)))
  }

  way
}

// A vehicle that has been called leaves the line.
pub fn Line.pull_out(edit self, vehicle: Vehicle) {
  claim @queued() == old @queued()
  claim every waiting in @waiting { not (waiting.is_called() and waiting.vehicle == vehicle) }
  claim every waiting in @waiting { (old @waiting).any(it => identical(it, waiting)) }

  proof same_after_pulling_out(@waiting, vehicle)
  @waiting.retain(it => not (it.is_called() and it.vehicle == vehicle))
}

// Each vehicle closes up on the one ahead, and those who are being passed make room. One that has
// been called stays where it is until it pulls out, so nobody may back up until then, and a party
// that's still in the village leaves the other side of the road to it.
pub fn Line.step(edit self, seconds: F32) {
  claim @waiting.size == old @waiting.size
  claim every i, before in old @waiting {
    @waiting[i].vehicle == before.vehicle and @waiting[i].verdict == before.verdict
  }

  claim @queued() == old @queued() by { same_queued(@waiting, old @waiting) }

  is_boarding = @waiting.any(it => it.is_called())
  stop = @lane.length() - stop_line

  // `place` is where the next vehicle's nose belongs. `tail` is that of the last who isn't passing,
  // and `last_tail` is that of the last on either side of the road.
  var place = stop, tail = stop, last_tail = stop, is_passed = false, follows_passer = false
  for edit waiting in @waiting {
    is_passing = waiting.is_passing()
    if follows_passer and not is_passing { place -= swinging_room }
    ahead = if is_passing { last_tail } else { tail }
    if waiting.is_called() or (is_boarding and is_passing and waiting.along <= 0) {
      waiting.drive(0, seconds)
    } else if is_passed and waiting.nose() > place and not is_boarding {
      waiting.speed = 0
      waiting.along -= min(backing_speed * seconds, waiting.nose() - place)
    } else {
      limit = if is_passed { min(ahead, place) } else { ahead }
      waiting.drive(max(limit - waiting.half_length() - waiting.along, 0), seconds)
    }

    place -= F32(waiting.vehicle.kind.meters)
    last_tail = waiting.tail()
    if is_passing { is_passed = true } else { tail = last_tail }
    follows_passer = is_passing
  }

  pull_in(edit @waiting, seconds)
}

// A vehicle brakes as the gap ahead of it shrinks.
fn Waiting.drive(edit self, gap: F32, seconds: F32) {
  @speed = min(@speed + 40 * seconds, min(road_speed, gap * 4 + creeping_speed))
  @along += min(@speed * seconds, gap)
}

// One who's passing pulls in once it's clear of all who come after it, give or take rounding.
fn pull_in(edit line: [Waiting], seconds: F32) {
  var foremost = line.last().map(last => last.tail()) else return
  for edit waiting in reverse line {
    is_clear = not waiting.is_passing() or waiting.tail() > foremost - 0.005
    if is_clear and not waiting.is_called() {
      waiting.aside = max(waiting.aside - seconds / pulling_in_seconds, 0)
    }

    foremost = max(foremost, waiting.nose())
  }
}
