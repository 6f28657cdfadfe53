// What the world's tests share. The helpers that need a World's private parts are in world.tests.
import ../rules/lane { Rider }
import ../rules/ports { Port }
import ../rules/vehicles { Vehicle }
import ./ferry { Ferry }
import ./world { World, send_off }

// Something that a test moves on by a tenth of a second at a time.
pub trait Running { tick(edit self) }

World is Running {
  fn tick(edit self) { @step(0.1) }
}

pub fn run_until<T: Running>(edit running: T, is_done: fn(T) -> Bool) {
  for _ in 0..3000 {
    if is_done(running) { return }
    running.tick()
  }

  panic("it didn't happen in five minutes")
}

pub fn run(edit world: World, seconds: Int) {
  for _ in 0..seconds * 10 { world.step(0.1) }
}

pub fn travelers(world: World) -> List<Vehicle> {
  world.piers.flat_map(pier => pier.queue.vehicles + pier.landing.map(trip => trip.vehicle))
    + world.piers.flat_map(pier => pier.in_village)
    + world.fleet.ferries.flat_map(ferry => ferry.deck.riders().map(rider => rider.vehicle))
}

pub fn aboard(ferry: Ferry) -> Set<Vehicle> {
  Set.of(ferry.deck.riders().map(rider => rider.vehicle))
}

pub fn aboard_for(ferry: Ferry, destination: Port) -> List<Rider> {
  ferry.deck.riders().filter(rider => rider.vehicle.destination == destination)
}

// Has this many trucks try to set out, and returns how many did.
pub fn try_trucks(edit world: World, count: Int, from: Port, to: Port) -> Int {
  before = world.tally
  for k in 0..count {
    id = -1 - k - before.set_out - before.stayed_home
    send_off(edit world, from, Vehicle { id, kind: :truck, destination: to })
  }

  gone = world.tally.set_out - before.set_out
  expect world.tally.stayed_home - before.stayed_home == count - gone
  gone
}

pub fn jams(world: World) -> List<Port> { Port.all.filter(port => world.pier(port).is_jammed()) }

// Fills one pier's road with trucks for a neighbor, when no other road is full.
pub fn jam(edit world: World, port: Port, to: Port) {
  _ = try_trucks(edit world, 100, port, to)
  expect jams(world) == [port]
}
