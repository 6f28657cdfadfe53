import ./vehicles { Kind }

fn rider(id: Int, call: Size, exit: End, kind: Kind = :car) -> Rider {
  Rider {
    vehicle: Vehicle { id, kind, destination: :gorse },
    port: :gorse,
    call,
    entry: :stern,
    exit,
  }
}

fn ids(riders: [Rider]) -> List<Int> { riders.map(each_rider => each_rider.vehicle.id) }

fn lane_of(riders: List<Rider>) -> Lane {
  var lane = Lane.new(30)
  if riders.sum(it => it.meters()) <= 30 { lane.take_on(riders, :stern) }
  lane
}

test "with one ramp, the last on is the first ashore" {
  var lane = lane_of([rider(1, 1, :stern), rider(2, 3, :stern), rider(3, 2, :stern, :truck)])
  expect ids(lane.riders) == [2, 3, 1]
  expect lane.free_meters() == 11
  expect ids(lane.drive_off(1, :stern)) == [1]
  expect ids(lane.riders) == [2, 3]
}

test "with two ramps, riders for the next port drive through" {
  var lane = lane_of([rider(1, 2, :stern), rider(2, 3, :bow), rider(3, 1, :bow)])
  expect ids(lane.riders) == [3, 2, 1]
  expect ids(lane.drive_off(1, :bow)) == [3]
}

test "a rider for a later port isn't admitted behind one for an earlier port" {
  lane = lane_of([rider(1, 2, :stern)])
  expect not lane.admits(rider(2, 3, :stern), :stern)
  expect lane.admits(rider(2, 2, :stern), :stern)
  expect lane.admits(rider(2, 1, :stern), :stern)
}

test "a rider who has to drive through isn't admitted behind one who leaves by the near ramp" {
  lane = lane_of([rider(1, 2, :stern)])
  expect not lane.admits(rider(2, 3, :bow), :stern)
  expect lane.admits(rider(2, 3, :bow), :bow)
}
