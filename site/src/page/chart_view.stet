// The canvas, what the pointer does on it, and the things that float over it.
import browser
import shading { Vec2, vec2 }
import extra/gestures
import extra/zoomable/buttons
import ../chart/islands
import ../paint/tracks { Highlight }
import ../rules/ports { Port }
import ./controls { Clock }
import ./lookout
import ./planner
import ./session
import ./signs { PierCard, Sign }

var pointers = gestures.Pointers.new()

// The island on which the drag that's going on began, if that's drawing a round.
var drawing_from: Port? = none

// Where the pointer is while it draws.
var pen: Vec2? = none

fn place_of(event: PointerEvent) -> Vec2 {
  lookout.camera.place_under(vec2(F32(event.x), F32(event.y)))
}

fn press(event: PointerEvent) {
  if event.button != 0 { return }
  @pointers.press(event)
  @drawing_from = none

  // Close up, an island fills the window, so a drag on it has to move the chart.
  if @pointers.count() > 1 or lookout.camera.is_close() { return }
  port = islands.port_at(place_of(event)) else return
  if session.world.is_open(port) { @drawing_from = port }
}

fn drag(event: PointerEvent) {
  motion = @pointers.move(event) else return
  first = @drawing_from else return lookout.steer(motion)

  // Only a drag's first move may begin a draft, or one that has just been ended would come back.
  if @pen is none { planner.pass_over(first) }
  if planner.draft is none { return }
  @pen = place_of(event)
  if islands.port_at(place_of(event)) is some(port) { planner.pass_over(port) }
}

fn lift(event: PointerEvent) {
  (@drawing_from, @pen) = (none, none)
  if not @pointers.lift(event) { return }
  if planner.draft is none {
    lookout.watch(lookout.subject_at(place_of(event), session.world.fleet.ferries))
  } else if islands.port_at(place_of(event)) is some(port) {
    planner.toggle(port)
  }
}

fn abandon(event: PointerEvent) {
  (@drawing_from, @pen) = (none, none)
  @pointers.cancel(event)
}

fn steer_by_key(event: KeyEvent) {
  size = lookout.camera.size.to_f64()
  motion = gestures.key(event, size.x, size.y) else return
  event.prevent_default()
  lookout.steer(motion)
}

fn choose(port: Port) {
  if planner.draft is none { lookout.watch(:pier(port)) } else { planner.toggle(port) }
}

pub fn highlight() -> Highlight {
  draft = planner.draft else return Highlight {}
  Highlight { legs: draft.legs(), ports: draft.ports, pen: @pen }
}

pub view Chart(on.mount: HTMLCanvasElement, children: view()) {
  <div class="chart">
    <canvas
      role="img"
      tabindex="0"
      aria-label="Seven islands, with ferries sailing between them and vehicles queuing on their roads"
      on.mount={on.mount(element)}
      on.pointerdown={press(event)}
      on.pointermove={drag(event)}
      on.pointerup={lift(event)}
      on.pointercancel={abandon(event)}
      on.keydown={steer_by_key(event)}
      on.wheel.prevent={lookout.steer(gestures.wheel(event, always_zooms: true))}
    ></canvas>
    for port in Port.all {
      <Sign port={port} on.choose={choose(port)}/>
    }
    <Clock/>
    <buttons.Buttons can_zoom_in={true} can_zoom_out={true} on.zoom={lookout.zoom(value)}/>
    if planner.draft is none and lookout.subject is some(:pier(port)) { <PierCard port={port}/> }
    children()
  </div>
}
