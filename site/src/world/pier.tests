import ../rules/loader { Verdict }
import ../rules/vehicles { Kind }

// An empty Puffin at Rowan's pier, bound for one island.
fn puffin_for(port: Port) -> Ferry { Ferry(1, :puffin, 1, :rowan, port) }

fn Pier.add(edit self, id: Int, kind: Kind, destination: Port) {
  @join(Vehicle { id, kind, destination })
}

fn Pier.expect_line_to_be_queue(self) {
  on_road = @line.waiting.filter(waiting => not waiting.is_called())
  expect on_road.map(waiting => waiting.vehicle) == @queue.vehicles
}

// Loads a Puffin, and waits until all whom it takes are aboard.
fn Pier.send_boat_to(edit self, port: Port) {
  var ferry = puffin_for(port)
  @load(edit ferry, Connections())
  while not @is_clear() {
    @expect_line_to_be_queue()
    _ = @step(0.1)
  }
}

fn Pier.badges(self) -> List<(Int, Verdict?)> {
  @line.waiting.map(waiting => (waiting.vehicle.id, waiting.verdict))
}

test "a badge goes on the vehicle that was refused, and stays when a boat for elsewhere calls" {
  var pier = Pier(:rowan)
  pier.add(1, :car, :thrift)
  for id in 2..=5 { pier.add(id, :truck, :gorse) }
  pier.add(6, :car, :gorse)
  pier.add(7, :car, :yarrow)
  pier.send_boat_to(:gorse)
  expect pier.badges() == [(1, none), (5, some(Verdict.refused(:no_room))), (7, none)]
  pier.send_boat_to(:thrift)
  expect pier.badges() == [(5, some(Verdict.refused(:no_room))), (7, none)]
}

test "one who comes while others are boarding stands at the back, and is left for the next boat" {
  var pier = Pier(:rowan), ferry = puffin_for(:gorse)
  for id in 1..=4 { pier.add(id, :truck, :gorse) }
  pier.load(edit ferry, Connections())
  pier.add(5, :car, :gorse)
  while not pier.is_clear() {
    pier.expect_line_to_be_queue()
    _ = pier.step(0.1)
  }

  expect pier.badges() == [(4, some(Verdict.refused(:no_room))), (5, none)]
}

test "however long the queue is, trucks sail in the order in which they came" {
  var pier = Pier(:rowan), first = 1, last = 0
  for newcomers in [2, 40, 1, 160, 0, 3] {
    for _ in 0..newcomers {
      last += 1
      pier.add(last, :truck, :gorse)
    }

    pier.send_boat_to(:gorse)
    first = min(first + 3, last + 1)
    expect pier.queue.vehicles.map(it => it.id) == List.filled_by(last + 1 - first, k => first + k)
  }
}

const trucks = List.filled_by(4, k => Vehicle { id: 11 + k, kind: :truck, destination: :gorse })

fn Pier.ids(self) -> List<Int> { @queue.vehicles.map(vehicle => vehicle.id) }

test "a party waits in the village for its last vehicle, and then queues together, in order" {
  var pier = Pier(:rowan)
  for k in [2, 0, 3] { pier.gather(trucks[k], trucks, true) }
  pier.add(1, :car, :gorse)
  expect pier.ids() == [1]
  pier.gather(trucks[1], trucks, true)
  expect pier.ids() == [11, 12, 13, 14, 1] and pier.in_village.is_empty()
  pier.send_boat_to(:gorse)
  expect pier.badges() == trucks.map(truck => (truck.id, some(Verdict.refused(:no_room))))
}

test "a party that comes while others are boarding waits for them, and nobody backs into them" {
  var pier = Pier(:rowan), ferry = puffin_for(:gorse)
  for id in 1..=8 {
    pier.add(id, :car, if id % 2 == 0 { :gorse } else { :thrift })
  }

  for _ in 0..200 { _ = pier.step(0.1) }
  pier.load(edit ferry, Connections())
  pier.wave_up(trucks)
  expect pier.ids() == [11, 12, 13, 14, 1, 3, 5, 7]
  first = pier.line.waiting[4]
  while pier.line.waiting.any(it => it.is_called()) {
    expect pier.line.waiting[0].along == 0 and pier.line.waiting[4].along == first.along
    pier.expect_line_to_be_queue()
    _ = pier.step(0.1)
  }

  for _ in 0..200 { _ = pier.step(0.1) }
  expect (pier.line.waiting[4].along - (first.along - 44)).abs() < 0.1
}

test "when a party is disbanded, those in the village join the back of the queue" {
  var pier = Pier(:rowan)
  for k in [2, 0] { pier.gather(trucks[k], trucks, true) }
  pier.add(1, :car, :gorse)
  pier.disband()
  expect pier.ids() == [1, 11, 13] and pier.in_village.is_empty()
  pier.expect_line_to_be_queue()
}
