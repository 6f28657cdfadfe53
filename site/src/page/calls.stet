import ../rules/ports { Port }

// The ports of a round, in order.
pub view Calls(ports: [Port]) {
  <ol class="calls">
    for port in ports { <li class="port-{port.name}">{port.title}</li> }
  </ol>
}
