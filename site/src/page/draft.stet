// A round that the player is in the middle of drawing.
import ../rules/ports { Port }
import ../rules/rounds { Round }
import ../world/route { Leg, Route }

// `replaces` is the number of the round that's being redrawn, if this isn't a new one.
pub data Draft { ports: List<Port> = [], replaces: Int? = none }

pub fn Draft.round(self) -> Round? { Round.of(@ports) }

// Dragging back over a port changes nothing, since that's how people close a loop.
pub fn Draft.pass_over(edit self, port: Port) {
  if not @ports.has(port) { @ports.push(port) }
}

pub fn Draft.toggle(edit self, port: Port) {
  if @ports.has(port) { @ports.retain(other => other != port) } else { @ports.push(port) }
}

pub fn Draft.legs(self) -> List<Leg> { Route(0, @round() else return []).legs }

pub fn Draft.hint(self) -> Str {
  match @ports.size {
    0 => "Pick the islands in the order of their calls."
    1 => "Now pick the next island."
    _ if @replaces is none => "Pick more islands, or choose a boat to work the round."
    else => "Its boats will first put ashore everyone who's aboard."
  }
}
