// What the panel says about charters.
import ../world/calendar
import ../world/charters { Charter, Charters }
import ../world/offer { Occasion }
import ../world/world { Obstacle, World }
import ./board
import ./lookout { Subject }
import ./wording

// Such as "Bus, three cars: 9, 4, 4, 4 m".
pub fn makeup(occasion: Occasion) -> Text {
  kinds = offer.kinds_of(occasion)
  "{wording.vehicles(kinds)}: {kinds.map(kind => "{kind.meters}").join(", ")} m"
}

// Such as "Fits an empty Selkie or Narwhal."
pub fn fit(occasion: Occasion) -> Text {
  names = occasion.models().map(model => model.title)
  last = names.size - 1
  "Fits an empty {names[..last].join(", ")} or {names[last]}."
}

pub fn reason(obstacle: Obstacle) -> Text {
  match obstacle {
    :no_way => "The rounds don't lead there."
    :road_full(port) => "{port.title}'s road is full."
    :too_many(limit) => "More than {limit} would be traveling."
  }
}

pub fn time_left(charter: Charter, now: F64) -> Text {
  minutes = ((charter.due - now) / calendar.hour_seconds * 60).round().to_int_clamped()
  "{minutes / 60} h {(minutes % 60).zero_pad(2)} min left"
}

// Where a party is, in words, and what to watch to see it.
pub data Whereabouts { words: Text, subject: Subject }

pub fn Whereabouts.of(seen: World, charter: Charter) -> Whereabouts {
  party = charter.vehicles
  for ferry in seen.fleet.ferries {
    if ferry.deck.riders().any(rider => party.has(rider.vehicle)) {
      return Whereabouts { words: "Aboard {board.name_of(ferry.id)}", subject: :boat(ferry.id) }
    }
  }

  for pier in seen.piers {
    doing = if pier.queue.vehicles.any(vehicle => party.has(vehicle)) {
      "Waiting"
    } else if not pier.landing.any(trip => party.has(trip.vehicle)) {
      continue
    } else if pier.port == charter.offer.to {
      "Arriving"
    } else {
      "Changing"
    }

    return Whereabouts { words: "{doing} at {pier.port.title}", subject: :pier(pier.port) }
  }

  panic("a party is somewhere until its charter ends")
}

pub fn pennant(record: Charters) -> Text {
  day = record.pennant_day()
    else return "Keep {charters.kept_for_pennant} to win the Islands' Pennant."
  "The Islands' Pennant was won on Day {day}."
}
