// The page: it finds a GPU, and has it draw each frame.
import browser
import gpu
import graphics
import shading { vec2 }
import extra/gestures
import widgets/tooltips
import ./page/camera { Camera }
import ./paint/picture { Backdrop }
import ./rules/ports { Port }
import ./page/session
import ./page/panel { Panel }
import ./page/controls

var screen: HTMLCanvasElement? = none
var has_gpu: Bool? = none
var camera = Camera {}
var pointers = gestures.Pointers.new()

// A browser may take its GPU away, as after a long sleep, and then have none for a while.
task find_gpu {
  loop {
    @has_gpu = await gpu.start()
    if @has_gpu == true {
      await gpu.lost()
      @has_gpu = none
    }

    await sleep(2s)
  }
}

task play {
  run while @has_gpu == true and @screen is some(canvas)

  backdrop = Backdrop()
  var last_frame = await Window.next_frame()
  loop {
    now = await Window.next_frame()
    session.advance(min(now - last_frame, 250) / 1000)
    last_frame = now
    graphics.resize_to_display(canvas)
    size = vec2(F32(canvas.client_width), F32(canvas.client_height))
    if size != @camera.size { @camera = Camera { size }.framing(Port.all) }
    picture.draw(canvas, backdrop, @camera.view(), session.world)
  }
}

view Page() {
  <main class="light">
    <Panel/>
    <div class="chart">
      <canvas
        role="img"
        aria-label="A chart of seven islands"
        on.mount={@screen = element}
        on.pointerdown={@pointers.press(event)}
        on.pointermove={if @pointers.move(event) is some(motion) { @camera.follow(motion) }}
        on.pointerup={@pointers.lift(event)}
        on.pointercancel={@pointers.cancel(event)}
        on.wheel.prevent={@camera.follow(gestures.wheel(event, always_zooms: true))}
      ></canvas>
      <controls.Clock/>
      if @has_gpu == false { <p class="notice">"This page needs WebGPU."</p> }
    </div>
    <tooltips.Tooltips/>
  </main>
}
