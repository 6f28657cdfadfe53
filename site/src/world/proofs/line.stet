part of line

proof fn same_queued(a: [Waiting], b: [Waiting]) {
  require a.size == b.size
  require every i in 0..a.size {
    a[i].vehicle == b[i].vehicle and a[i].verdict == b[i].verdict
  }

  claim queued_in(a) == queued_in(b)

  if a.size > 0 { same_queued(a[..a.size - 1], b[..b.size - 1]) }
}

proof fn same_left(waiting: [Waiting], decisions: [Decision]) {
  require waiting.size == decisions.size
  require every i, decision in decisions {
    waiting[i].vehicle == decision.vehicle and waiting[i].is_called() == decision.is_boarding()
  }

  claim queued_in(waiting) == decisions.filter(it => not it.is_boarding()).map(it => it.vehicle)

  if waiting.size > 0 {
    same_left(waiting[..waiting.size - 1], decisions[..decisions.size - 1])
  }
}

proof fn same_after_pulling_out(waiting: [Waiting], vehicle: Vehicle) {
  claim queued_in(waiting.filter(it => not (it.is_called() and it.vehicle == vehicle)))
    == queued_in(waiting)

  if waiting.size > 0 { same_after_pulling_out(waiting[..waiting.size - 1], vehicle) }
}
