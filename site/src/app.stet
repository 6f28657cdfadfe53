// The page: it finds a GPU, and moves the world on and draws it at each frame.
import browser
import gpu
import graphics
import shading { vec2 }
import widgets/dialog
import widgets/toasts
import widgets/tooltips
import ./page/chart_view { Chart }
import ./page/help
import ./page/lookout
import ./page/palette
import ./page/panel { Panel }
import ./page/session
import ./paint/picture { Backdrop }
import ./world/fleet { Fleet }

// Only a sale can end a round, and the page makes no such sale until the player has said yes.
claim before Fleet.retire(_, id) {
  Fleet.round_ended_by(_, id) returned none or dialog.confirm returned true
}

var screen: HTMLCanvasElement? = none
var has_gpu: Bool? = none

// A browser may take its GPU away, as after a long sleep, and then have none for a while.
task find_gpu {
  loop {
    @has_gpu = await gpu.start()
    if @has_gpu == true {
      await gpu.lost()
      @has_gpu = none
    }

    await sleep(2s)
  }
}

task play {
  run while @has_gpu == true and @screen is some(canvas)

  backdrop = Backdrop()
  var last_frame = await Window.next_frame()
  loop {
    now = await Window.next_frame()

    // A hidden tab gets no frames, so the gap is limited.
    seconds = min(now - last_frame, 250) / 1000
    last_frame = now
    session.advance(seconds)
    graphics.resize_to_display(canvas)
    lookout.resize(vec2(F32(max(canvas.client_width, 1)), F32(max(canvas.client_height, 1))))
    lookout.advance(F32(seconds))
    picture.draw(canvas, backdrop, lookout.camera.view(), session.world, chart_view.highlight())
  }
}

view Page() {
  <main class="light" style.--charter="{palette.charter}" on.keydown={help.press(event)}>
    <Panel/>
    <Chart on.mount={@screen = value}>
      if @has_gpu == false { <p class="notice">"This page needs WebGPU."</p> }
    </Chart>
    <help.Help/>
    <dialog.ConfirmDialog/>
    <toasts.ToastList/>
    <tooltips.Tooltips/>
  </main>
}
