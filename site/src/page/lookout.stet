// What the player is watching, and the camera that follows it.
import shading { Vec2 }
import extra/gestures { Motion }
import ../chart/coast
import ../chart/islands
import ../rules/ports { Port }
import ../world/ferry { Ferry }
import ./camera { Camera }
import ./session

// A tap that misses a boat by less than this many meters still picks it, unless it's on an island.
const near_miss: F32 = 8

pub type Subject = boat(id: Int) | pier(Port)

// Until the canvas has been measured, this guesses at its size.
pub var camera = Camera { size: shading.vec2(900, 700) }.framing(Port.all)
pub var subject: Subject? = none

// Once the player has dragged or zoomed the chart, it stays where they put it.
var is_steered = false

// Watching nothing shows the whole chart.
pub fn watch(chosen: Subject?) { (@subject, @is_steered) = (chosen, false) }

// This stops following a boat, but leaves a pier's card open.
pub fn steer(motion: Motion) {
  @camera.follow(motion)
  @is_steered = true
  if @subject is some(:boat(_)) { @subject = none }
}

pub fn zoom(factor: F64) {
  middle = (@camera.size / 2).to_f64()
  if factor == 0 { watch(none) } else { steer(Motion { x: middle.x, y: middle.y, scale: factor }) }
}

pub fn resize(size: Vec2) {
  if size == @camera.size { return }
  @camera.size = size
  if not @is_steered { @camera = wanted_view() }
}

pub fn advance(seconds: F32) {
  if @subject is some(:boat(id)) and session.world.fleet.ferry(id) is none { watch(none) }
  if not @is_steered { @camera = @camera.eased(wanted_view(), seconds) }
}

fn wanted_view() -> Camera {
  match @subject {
    some(:boat(id)) if session.world.fleet.ferry(id) is some(ferry) =>
      @camera.close_on(ferry.pose().at, 125)
    some(:pier(port)) => @camera.close_on(islands.island(port).place(0, 0.45), 175)
    else => @camera.framing(Port.all)
  }
}

// The nearest boat, or else the island, at a place on the chart.
pub fn subject_at(place: Vec2, ferries: [Ferry]) -> Subject? {
  if coast.drawn_inland(place) > 0 and islands.port_at(place) is some(port) { return :pier(port) }
  gaps = ferries.map(ferry => (ferry.id, ferry.hull().distance_to(ferry.pose(), place)))
  if gaps.min_by(it => it.1) is some((id, gap)) and gap < near_miss { return :boat(id) }

  :pier(try islands.port_at(place))
}
