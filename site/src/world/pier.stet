// One island's pier, which has room for one boat at a time.
import ../chart/islands
import ../rules/ports { Port }
import ../rules/queue { Queue }
import ../rules/vehicles { Vehicle }
import ./line { Line }

// `callers` has the ids of the boats that are at the berth or waiting for it, in their turn.
pub type Pier {
  pub readonly port: Port,
  pub readonly queue: Queue = Queue(),
  pub readonly line: Line,
  callers: List<Int> = [],
}

pub fn Pier.new(port: Port) -> Pier { Pier { port, line: Line(islands.island(port)) } }

// Whether the queue reaches all the way back to the village.
pub fn Pier.is_jammed(self) -> Bool { @queue.meters() >= @line.capacity() }

pub fn Pier.join(edit self, vehicle: Vehicle) {
  @queue.join(vehicle)
  @line.join(vehicle)
}

pub fn Pier.step(edit self, seconds: F32) { @line.step(seconds) }

// Gives a boat a turn at the berth, if it hasn't one yet, and returns how many come before it.
pub fn Pier.request_berth(edit self, ferry: Int) -> Int {
  if @callers.find(ferry) is some(turn) { return turn }
  @callers.push(ferry)
  @callers.size - 1
}

pub fn Pier.release_berth(edit self, ferry: Int) { @callers.retain(id => id != ferry) }
