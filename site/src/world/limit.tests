// The limit on how many may be traveling, and when it's reported.
import ../rules/ports { Port }
import ./helpers { jam, run, try_trucks }
import ./tally { Tally }
import ./world { World, set_tally, set_time }

fn add_arrivals(edit world: World, count: Int) {
  set_tally(edit world, Tally { ..world.tally, arrived: world.tally.arrived + count })
}

// A world in which 400 are traveling, though no road is full.
fn at_the_limit() -> World {
  var world = World(1)
  set_tally(edit world, Tally { set_out: 398 })
  expect try_trucks(edit world, 2, :rowan, :thrift) == 2
  world
}

test "islanders stay home while 400 vehicles are traveling" {
  var world = World(1)
  set_tally(edit world, Tally { set_out: 1398, arrived: 1000 })
  expect try_trucks(edit world, 5, :rowan, :gorse) == 2
}

test "the limit is reported from when it keeps someone home until ten seconds after" {
  var world = at_the_limit()
  expect not world.is_overcrowded()
  expect try_trucks(edit world, 1, :rowan, :gorse) == 0 and world.is_overcrowded()
  add_arrivals(edit world, 50)
  run(edit world, 9)
  expect world.is_overcrowded() and world.tally.set_out > 400
  run(edit world, 2)
  expect not world.is_overcrowded()
}

test "each islander whom the limit keeps home starts the ten seconds again" {
  var world = at_the_limit()
  for _ in 0..3 {
    expect try_trucks(edit world, 1, :rowan, :gorse) == 0
    set_time(edit world, world.time + 9.9)
    expect world.is_overcrowded()
  }

  set_time(edit world, world.time + 0.2)
  expect not world.is_overcrowded()
}

test "the limit isn't blamed for someone who would have stayed home anyway" {
  var world = at_the_limit()
  add_arrivals(edit world, 50)
  jam(edit world, :harebell, :samphire)
  add_arrivals(edit world, world.tally.traveling() - 400)
  (from, to) =
    each((Port.harebell, Port.rowan), (Port.rowan, Port.samphire), (Port.rowan, Port.thrift))
  expect try_trucks(edit world, 1, from, to) == 0 and not world.is_overcrowded()
}
