// Every vehicle that can be seen, wherever it is.
import shading { saturate }
import ../chart/path { Pose }
import ../rules/loader { Refusal }
import ../rules/ports { Port }
import ../rules/vehicles { Vehicle }
import ./ferry { Ferry }
import ./pier { Pier }
import ./stowage
import ./world { World }

// A vehicle fades in over this distance as it leaves a village, and fades out as it comes home.
const fading_distance: F32 = 4

// `refusal` is why the last boat left it behind, if it did.
pub data Sighting {
  vehicle: Vehicle,
  pose: Pose,
  opacity: F32 = 1,
  is_driving: Bool = false,
  changes_at: Port? = none,
  refusal: Refusal? = none,
  is_in_party: Bool = false,
}

pub fn of(world: World) -> List<Sighting> {
  var seen = world.fleet.ferries.flat_map(ferry => on_deck(ferry, world.pier(ferry.port())))
    + world.piers.flat_map(pier => on_roads(pier))
  party = world.charters.party()
  for edit sighting in seen { sighting.is_in_party = party.has(sighting.vehicle) }
  seen
}

fn on_deck(ferry: Ferry, pier: Pier) -> List<Sighting> {
  boat = ferry.pose()
  stowage.spots(ferry).filter_map(spot => {
    (vehicle, port) = (spot.rider.vehicle, spot.rider.port)
    if pier.boarding.any(trip => trip.vehicle == vehicle) { return none }
    changes_at = if port == vehicle.destination { none } else { some(port) }
    Sighting { vehicle, pose: spot.pose(boat), changes_at }
  })
}

fn on_roads(pier: Pier) -> List<Sighting> {
  var seen = List<Sighting>()
  for waiting in pier.line.waiting {
    if waiting.along <= 0 { continue }
    opacity = saturate(waiting.along / fading_distance)
    seen.push(Sighting {
      vehicle: waiting.vehicle,
      pose: pier.line.pose_of(waiting),
      opacity,
      is_driving: waiting.speed > 1,
      refusal: waiting.refusal(),
    })
  }

  for trip in pier.boarding {
    if trip.along > 0 {
      seen.push(Sighting { vehicle: trip.vehicle, pose: trip.pose(), is_driving: true })
    }
  }

  for trip in pier.landing {
    opacity = saturate((trip.way.length() - trip.along) / fading_distance)
    seen.push(Sighting {
      vehicle: trip.vehicle,
      pose: trip.pose(),
      opacity,
      is_driving: trip.along > 0,
    })
  }

  seen
}
