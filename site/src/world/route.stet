// A round that has been drawn on the chart.
import ../chart/path { Path }
import ../chart/seaways
import ../rules/ports { Port }
import ../rules/rounds { Round }

pub data Leg { to: Port, course: Path }

pub type Route {
  pub readonly key number: Int,
  pub readonly round: Round,
  pub readonly legs: List<Leg>,
}

pub fn Route.new(number: Int, round: Round) -> Route {
  legs = round.map(from => {
    to = rounds.next_port(round, from)
    Leg { to, course: seaways.course(from, to) }
  })

  Route { number, round, legs }
}
