// A boat's deck from above, with its bow on the right. All boats are drawn to the same scale.
import ../rules/models { Model }
import ../world/hull { Hull, lane_width }
import ./board { Tile }
import ./palette

pub view DeckPlan(model: Model, tiles: [Tile], label: Str) {
  hull = Hull.of(model)
  (stern, side) = (F64(-hull.deck_length / 2), F64(hull.deck_width / 2 + 0.9))
  (bow, lane) = (-stern, F64(lane_width))

  <svg class="deck-plan" viewBox="{stern - 2} {-side} 40 {side * 2}" role="img" aria-label={label}>
    <rect class="ramp" x={stern - 2} y={1.2 - side} width="2" height={side * 2 - 2.4}/>
    match model.ramps {
      :one_end => <path
        class="hull"
        d="M {stern - 0.6} {-side} H {bow - 4} Q {bow + 4} {-side} {bow + 8} 0 Q {bow + 4} {side} {bow - 4} {side} H {stern - 0.6} Z"
      />
      :both_ends => {
        <rect class="ramp" x={bow} y={1.2 - side} width="2" height={side * 2 - 2.4}/>
        <rect
          class="hull"
          x={stern - 0.6}
          y={-side}
          width={bow * 2 + 1.2}
          height={side * 2}
          rx="1.2"
        />
      }
    }
    for i, length in models.lane_lengths(model) key i {
      <rect
        class="lane"
        x={stern}
        y={F64(hull.lane_offset(i)) - lane / 2}
        width={length}
        height={lane}
      />
    }
    for tile in tiles {
      if tile.is_in_party { <Ring tile={tile}/> }
    }
    for tile in tiles { <Vehicle tile={tile}/> }
  </svg>
}

// The rings around a party go under all the vehicles, so they hide nothing.
view Ring(tile: Tile) {
  (x, y, length) = (F64(tile.ahead), F64(tile.right), F64(tile.meters) + 0.2)

  <rect class="ring" x={x - length / 2} y={y - 1.5} width={length} height="3" rx="0.8"/>
}

view Vehicle(tile: Tile) {
  (x, y, length) = (F64(tile.ahead), F64(tile.right), F64(tile.meters) - 0.4)

  <rect
    class="tile port-{tile.destination.name}"
    style.--port="{palette.of(tile.destination)}"
    x={x - length / 2}
    y={y - 1.2}
    width={length}
    height="2.4"
    rx="0.5"
  />
  if tile.port != tile.destination {
    <circle
      class="sticker port-{tile.port.name}"
      style.--port="{palette.of(tile.port)}"
      cx={x}
      cy={y}
      r="0.8"
    />
  }
}
