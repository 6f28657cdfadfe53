import ../rules/ports { Port }
import ./palette

// The ports of a round, in order.
pub view Calls(ports: [Port]) {
  <ol class="calls">
    for port in ports {
      <li class="port-{port.name}" style.--port="{palette.of(port)}">{port.title}</li>
    }
  </ol>
}
