// What the panel says about the fleet. It's worked out here, so that the views are plain loops.
import ../rules/models { Model }
import ../rules/ports { Port }
import ../rules/vehicles { Vehicle }
import ../world/ferry { Ferry }
import ../world/fleet { Fleet }
import ../world/stowage

const boat_names: List<Text> = [
  "Morag", "Isla", "Effie", "Ailsa", "Nessa", "Catriona", "Una", "Sorcha", "Elspeth", "Iona",
  "Mairi",
]

// One vehicle in a deck plan. `ahead` and `right` are meters from the middle of the deck.
pub data Tile {
  key id: Int,
  ahead: F32,
  right: F32,
  meters: Int,
  destination: Port,
  port: Port,
  is_in_party: Bool,
}

pub data BoatCard { key id: Int, name: Text, model: Model, doing: Text, tiles: List<Tile> }
pub data RoundCard { key number: Int, ports: List<Port>, boats: List<BoatCard> }

pub fn rounds(fleet: Fleet, party: [Vehicle]) -> List<RoundCard> {
  fleet.routes.map(route => {
    RoundCard { number: route.number, ports: route.round, boats: boats(fleet, route.number, party) }
  })
}

// The boats on one round, or those that are retiring.
pub fn boats(fleet: Fleet, route: Int?, party: [Vehicle]) -> List<BoatCard> {
  fleet.ferries.filter(ferry => ferry.route == route).map(ferry => BoatCard.of(ferry, party))
}

// Once the names have run out, they're used again with a number.
pub fn name_of(ferry: Int) -> Text {
  (name, times_used) = (boat_names[(ferry - 1) % boat_names.size], (ferry - 1) / boat_names.size)
  if times_used == 0 { name } else { "{name} {times_used + 1}" }
}

fn BoatCard.of(ferry: Ferry, party: [Vehicle]) -> BoatCard {
  tiles = stowage.spots(ferry).map(spot => {
    (vehicle, port) = (spot.rider.vehicle, spot.rider.port)
    (id, meters, destination) = (vehicle.id, vehicle.kind.meters, vehicle.destination)
    Tile {
      id,
      ahead: spot.ahead,
      right: spot.right,
      meters,
      destination,
      port,
      is_in_party: party.has(vehicle),
    }
  })

  BoatCard { id: ferry.id, name: name_of(ferry.id), model: ferry.model, doing: doing(ferry), tiles }
}

fn doing(ferry: Ferry) -> Text {
  port = ferry.port().title
  match ferry.phase {
    :sailing if ferry.voyage.is_held => "Waiting off {port}"
    :sailing => "To {port}"
    :unloading => "Unloading at {port}"
    :loading => "Loading at {port}"
    :leaving => "Sold"
  }
}

// The deck plan in words, such as "3 for Rowan, 1 for Gorse".
pub fn BoatCard.manifest(self) -> Text {
  counts = Port.all.map(port => (port, @tiles.count(tile => tile.destination == port)))
  parts = counts.filter(it => it.1 > 0).map(((port, count)) => "{count} for {port.title}")
  if parts.is_empty() { return "Empty" }
  in_party = @tiles.count(tile => tile.is_in_party)
  parts.join(", ") + (if in_party > 0 { ", including a party of {in_party}" } else { "" })
}
