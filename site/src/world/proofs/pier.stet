part of pier

proof fn spots_of_those_ashore(spots: [Spot], ashore: [Rider], port: Port) {
  require ashore == spots.map(spot => spot.rider).filter(rider => rider.port == port)
  claim spots.filter(spot => ashore.has(spot.rider)).map(spot => spot.rider.vehicle)
    == ashore.map(rider => rider.vehicle)

  filter_same(spots, spot => ashore.has(spot.rider), spot => spot.rider.port == port)
  spots_for_port(spots, port)
}

proof fn spots_for_port(spots: [Spot], port: Port) {
  claim spots.filter(spot => spot.rider.port == port).map(spot => spot.rider.vehicle)
    == spots.map(spot => spot.rider).filter(rider => rider.port == port).map(rider => rider.vehicle)
}

proof fn same_counts(trips: [Trip], riders: [Rider], vehicle: Vehicle) {
  require is_permutation(trips.map(trip => trip.vehicle), riders.map(rider => rider.vehicle))
  claim trips.count(trip => trip.vehicle == vehicle)
    == riders.count(rider => rider.vehicle == vehicle)

  prove trips.map(it => it.vehicle).count(it => it == vehicle)
    == riders.map(it => it.vehicle).count(it => it == vehicle)
}

proof fn each_is_home_or_on_the_way(before: [Trip], moved: [Trip]) {
  require before.size == moved.size and every i, it in moved { it.vehicle == before[i].vehicle }
  claim every vehicle: Vehicle {
    before.count(it => it.vehicle == vehicle)
      == moved.filter(it => not it.is_over()).count(it => it.vehicle == vehicle)
        + moved.filter(it => it.is_over()).map(it => it.vehicle).count(it => it == vehicle)
  }

  if moved.size > 0 {
    each_is_home_or_on_the_way(before[..before.size - 1], moved[..moved.size - 1])
  }
}
