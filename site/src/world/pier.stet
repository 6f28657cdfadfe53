// One island's pier, which has room for one boat at a time.
import ../rules/ports { Port }

// `callers` has the ids of the boats that are at the berth or waiting for it, in their turn.
pub type Pier { pub readonly port: Port, callers: List<Int> = [] }

pub fn Pier.new(port: Port) -> Pier { Pier { port } }

// Gives a boat a turn at the berth, if it hasn't one yet, and returns how many come before it.
pub fn Pier.request_berth(edit self, ferry: Int) -> Int {
  if @callers.find(ferry) is some(turn) { return turn }
  @callers.push(ferry)
  @callers.size - 1
}

pub fn Pier.release_berth(edit self, ferry: Int) { @callers.retain(id => id != ferry) }
