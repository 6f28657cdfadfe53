// The things that happen in the world that are worth telling the player about.
import ../world/demand { Season }
import ../world/tally { Tally }

// `at_midnight` is the tally as it stood when the day began, and `best_day` the most arrivals in
// one.
pub type Newsdesk { season: Season, at_midnight: Tally = Tally {}, best_day: Int = 0 }

pub fn Newsdesk.new(season: Season) -> Newsdesk { Newsdesk { season } }

// What has changed since it was last asked.
pub fn Newsdesk.headlines(edit self, season: Season, tally: Tally) -> List<Text> {
  var found = List<Text>()
  for port in season.open_ports[@season.open_ports.size..] {
    found.push("{port.title}'s pier has opened. Draw a round that calls there.")
  }

  if season.fair != @season.fair and season.fair is some(port) {
    found.push("It's fair day on {port.title}. Everyone will want to go, and then to come home.")
  }

  if season.date.day > @season.date.day { found.push(@close_the_day(tally)) }
  @season = season
  found
}

fn Newsdesk.close_the_day(edit self, tally: Tally) -> Text {
  (arrived, stayed_home) =
    (tally.arrived - @at_midnight.arrived, tally.stayed_home - @at_midnight.stayed_home)
  praise = if arrived > @best_day > 0 { " That's your best day yet." } else { "" }
  (@at_midnight, @best_day) = (tally, max(@best_day, arrived))
  "Day {@season.date.day} is over: {arrived} arrived, and {stayed_home} stayed home.{praise}"
}
