// A round that has been drawn on the chart.
import shading { Vec2 }
import ../chart/path { Path }
import ../chart/seaways
import ../rules/ports { Port }
import ../rules/rounds { Round }

pub data Leg { from: Port, to: Port, course: Path }

// How far a place is from the middle of the leg.
pub fn Leg.distance_to(self, place: Vec2) -> F32 {
  (@course.place_at(@course.length() / 2) - place).length()
}

pub type Route {
  pub readonly key number: Int,
  pub readonly round: Round,
  pub readonly legs: List<Leg>,
}

pub fn Route.new(number: Int, round: Round) -> Route {
  legs = round.map(from => {
    to = rounds.next_port(round, from)
    Leg { from, to, course: seaways.course(from, to) }
  })

  Route { number, round, legs }
}
