fn queued(id: Int, meters: Int, wait: Wait) -> Queued {
  Queued { id, destination: :gorse, meters, wait }
}

test "a report adds up the queue, and counts each reason for waiting" {
  queue = [queued(1, 11, :no_room), queued(2, 4, :newcomer), queued(3, 9, :no_room)]
  report = PierReport {
    queue,
    arrivals_to_go: 0,
    is_served: true,
    is_jammed: true,
    has_fair: false,
  }

  expect report.summary() == "3 waiting, in 24 m of queue."
  expect report.counts() == [(Wait.no_room, 2), (Wait.newcomer, 1)]
  expect report.trouble() == "Road full"
}

test "when an island's only round ends, its report says that nobody has a way" {
  var cut_off = World.under_way(1)
  cut_off.retire(3)
  report = PierReport.of(cut_off, :samphire)
  expect report.trouble() == "No boat calls"
  expect report.counts() == [(Wait.no_way, cut_off.pier(:samphire).queue.vehicles.size)]
}

test "a report lists just the queue, in order, each with the loader's latest reason" {
  var seen = World(1), reasons = Set<Wait>()
  for _ in 0..1500 {
    for _ in 0..2 { seen.step(0.1) }
    for pier in seen.piers {
      queue = PierReport.of(seen, pier.port).queue
      expect queue.map(it => (it.id, it.destination, it.meters))
        == pier.queue.vehicles.map(it => (it.id, it.destination, Int(it.kind.meters)))
      for it in queue {
        reasons.add(it.wait)
        verdict = pier.line.waiting.first_where(other => other.vehicle.id == it.id)?.verdict
        expect (it.wait == :no_room) == (verdict is some(:refused(:no_room)))
        expect (it.wait == :would_trap) == (verdict is some(:refused(:would_trap)))
      }
    }
  }

  expect reasons.size == 4
}
