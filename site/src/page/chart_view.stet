// The canvas, what the pointer does on it, and the things that float over it.
import browser
import shading { Vec2, vec2 }
import extra/gestures
import extra/zoomable/buttons
import ../rules/ports { Port }
import ./controls { Clock }
import ./lookout
import ./signs { PierCard, Sign }

var pointers = gestures.Pointers.new()

fn place_of(event: PointerEvent) -> Vec2 {
  lookout.camera.place_under(vec2(F32(event.x), F32(event.y)))
}

fn drag(event: PointerEvent) {
  if @pointers.move(event) is some(motion) { lookout.steer(motion) }
}

fn lift(event: PointerEvent) {
  if @pointers.lift(event) { lookout.watch(lookout.subject_at(place_of(event))) }
}

pub view Chart(on.mount: HTMLCanvasElement, children: view()) {
  <div class="chart">
    <canvas
      role="img"
      aria-label="Seven islands, with ferries sailing between them and vehicles queuing on their roads"
      on.mount={on.mount(element)}
      on.pointerdown={@pointers.press(event)}
      on.pointermove={drag(event)}
      on.pointerup={lift(event)}
      on.pointercancel={@pointers.cancel(event)}
      on.wheel.prevent={lookout.steer(gestures.wheel(event, always_zooms: true))}
    ></canvas>
    for port in Port.all {
      <Sign port={port} on.choose={lookout.watch(:pier(port))}/>
    }
    <Clock/>
    <buttons.Buttons can_zoom_in={true} can_zoom_out={true} on.zoom={lookout.zoom(value)}/>
    if lookout.subject is some(:pier(port)) { <PierCard port={port}/> }
    children()
  </div>
}
