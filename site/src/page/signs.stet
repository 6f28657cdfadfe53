// The name of each island, which stands in the middle of it, and the card for the one that's
// chosen.
import icons { Icon }
import ../chart/islands
import ../rules/ports { Port }
import ./lookout
import ./palette
import ./pier_report { PierReport }
import ./session

// The pointer goes through a sign to the chart, so `on.choose` is only heard from the keyboard.
pub view Sign(port: Port, on.choose) {
  live at = lookout.camera.pixel_of(islands.island(port).center).to_f64()
  live text_size = (lookout.camera.scale * 7.6).to_int_clamped(10, 16)
  live report = PierReport.of(session.world, port)

  <button
    class="plain sign port-{port.name}"
    class.closed={@report.arrivals_to_go > 0}
    class.trouble={@report.trouble() is not none}
    style.--port="{palette.of(port)}"
    style.left="{@at.x.round()}px"
    style.top="{@at.y.round()}px"
    style.font-size="{@text_size}px"
    aria-label={port.title}
    on.click={on.choose()}
  >
    <span class="name">
      {port.title}
      if @report.has_fair { <Icon name={icons.tent}/> }
    </span>
    if @report.trouble() is some(trouble) { <small>{trouble}</small> }
    if @report.arrivals_to_go > 0 {
      <small>"In {@report.arrivals_to_go.with_noun("arrival", "arrivals")}"</small>
    }
  </button>
}

pub view PierCard(port: Port) {
  live report = PierReport.of(session.world, port)

  <section class="sheet" aria-label="{port.title} pier">
    <header>
      <h2>"{port.title} pier"</h2>
      <button class="ghost icon small" aria-label="Close" on.click={lookout.watch(none)}>
        <Icon name={icons.x}/>
      </button>
    </header>
    <p>{@report.summary()}</p>
    if @report.is_jammed {
      <p class="jam">
        "The road is full. That keeps at home both {port.title}'s own islanders "
        "and those who would change boats here."
      </p>
    }
    <div class="queue" aria-hidden="true">
      for queued in @report.queue {
        <i
          class="port-{queued.destination.name} {queued.wait.name}"
          class.ring={queued.is_in_party}
          style.--port="{palette.of(queued.destination)}"
          style.width="{queued.meters * 4}px"
        ></i>
      }
    </div>
    <ul class="reasons">
      for (wait, count) in @report.counts() key wait {
        <li class="{wait.name}">"{count} {wait.reason}"</li>
      }
    </ul>
    if @report.queue.any(queued => queued.is_in_party) {
      <p>"Those with rings are a party, which only sails if there are lanes for it all."</p>
    }
  </section>
}
