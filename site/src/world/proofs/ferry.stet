part of ferry

// What `Deck.arrive` says about the ends of each lane, restated by who is booked to the port.
proof fn lanes_part_at(port: Port, before: [Lane], after: [Lane], by_lane: [List<Rider>]) {
  require by_lane.size == before.size == after.size
  require every i, lane in before {
    (ashore, aboard) = (by_lane[i], after[i].riders)
    (lane.riders == ashore + aboard or lane.riders == aboard + ashore)
      and (every rider in ashore { rider.port == port })
      and every rider in aboard { rider.port != port }
  }

  claim every i, lane in before { after[i].riders == lane.riders.filter(it => it.port != port) }
  claim by_lane.flat_map(ashore => ashore)
    == before.flat_map(lane => lane.riders).filter(it => it.port == port)

  prove every i, lane in before {
    by_lane[i] == lane.riders.filter(rider => rider.port == port)
      and after[i].riders == lane.riders.filter(rider => rider.port != port)
  } by {
    parting(by_lane[i], after[i].riders, lane.riders, port)
  }

  leavers_of_each_lane(before, by_lane, port)
}

proof fn parting(ashore: [Rider], aboard: [Rider], all: [Rider], port: Port) {
  require all == ashore + aboard or all == aboard + ashore
  require every rider in ashore { rider.port == port }
  require every rider in aboard { rider.port != port }
  claim ashore == all.filter(rider => rider.port == port)
  claim aboard == all.filter(rider => rider.port != port)

  filter_all(ashore, rider => rider.port == port)
  filter_none(aboard, rider => rider.port == port)
  filter_none(ashore, rider => rider.port != port)
  filter_all(aboard, rider => rider.port != port)
}

proof fn leavers_of_each_lane(lanes: [Lane], by_lane: [List<Rider>], port: Port) {
  require by_lane.size == lanes.size
  require every i, lane in lanes {
    by_lane[i] == lane.riders.filter(rider => rider.port == port)
  }

  claim by_lane.flat_map(ashore => ashore)
    == lanes.flat_map(lane => lane.riders).filter(rider => rider.port == port)

  if lanes.size > 0 { leavers_of_each_lane(lanes[1..], by_lane[1..], port) }
}

proof fn all_leave_or_stay(port: Port, before: [Lane], after: [Lane], vehicle: Vehicle) {
  require before.size == after.size
  require every i, lane in before { after[i].riders == lane.riders.filter(it => it.port != port) }
  claim before.sum(lane => lane.riders.count(it => it.vehicle == vehicle))
    == after.sum(lane => lane.riders.count(it => it.vehicle == vehicle))
      + before
        .flat_map(lane => lane.riders)
        .filter(it => it.port == port)
        .count(it => it.vehicle == vehicle)

  if before.size > 0 {
    each_leaves_or_stays(port, before[0].riders, vehicle)
    all_leave_or_stay(port, before[1..], after[1..], vehicle)
  }
}

proof fn each_leaves_or_stays(port: Port, riders: [Rider], vehicle: Vehicle) {
  claim riders.count(it => it.vehicle == vehicle)
    == riders.filter(it => it.port != port).count(it => it.vehicle == vehicle)
      + riders.filter(it => it.port == port).count(it => it.vehicle == vehicle)
}
