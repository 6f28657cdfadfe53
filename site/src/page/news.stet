// The things that happen in the world that are worth telling the player about.
import ../world/charters { Charters, Outcome }
import ../world/demand { Season }
import ../world/offer { Offer }
import ../world/tally { Tally }

// `at_midnight` is the tally as it stood when the day began, and `best_day` the most arrivals in
// one. `offer_day` is that of the latest offer that the player knows of, and a game opens with the
// first day's.
pub type Newsdesk {
  season: Season,
  at_midnight: Tally = Tally {},
  best_day: Int = 0,
  offer_day: Int = 1,
  outcomes_told: Size = 0,
  has_told_of_pennant: Bool = false,
}

pub fn Newsdesk.new(season: Season) -> Newsdesk { Newsdesk { season } }

// What has changed since it was last asked.
pub fn Newsdesk.headlines(edit self, season: Season, tally: Tally) -> List<Text> {
  var found = List<Text>()
  for port in season.open_ports[@season.open_ports.size..] {
    found.push("{port.title}'s pier has opened. Draw a round that calls there.")
  }

  if season.fair != @season.fair and season.fair is some(port) {
    found.push("It's fair day on {port.title}. Everyone will want to go, and then to come home.")
  }

  if season.date.day > @season.date.day { found.push(@close_the_day(tally)) }
  @season = season
  found
}

fn Newsdesk.close_the_day(edit self, tally: Tally) -> Text {
  (arrived, stayed_home) =
    (tally.arrived - @at_midnight.arrived, tally.stayed_home - @at_midnight.stayed_home)
  praise = if arrived > @best_day > 0 { " That's your best day yet." } else { "" }
  (@at_midnight, @best_day) = (tally, max(@best_day, arrived))
  "Day {@season.date.day} is over: {arrived} arrived, and {stayed_home} stayed home.{praise}"
}

// What has happened to charters since it was last asked.
pub fn Newsdesk.charter_headlines(edit self, record: Charters) -> List<Text> {
  var found = record.outcomes[@outcomes_told..].map(outcome => tell_of(outcome))
  @outcomes_told = record.outcomes.size
  if not @has_told_of_pennant and record.pennant_day() is not none {
    found.push("You've won the Islands' Pennant! Every boat now flies it.")
    @has_told_of_pennant = true
  }

  if record.offer() is some(asked) and asked.day > @offer_day {
    found.push("A new charter is on offer: a {describe(asked)}, for {asked.occasion.fee} coins.")
    @offer_day = asked.day
  }

  found
}

fn tell_of(outcome: Outcome) -> Text {
  asked = outcome.charter.offer
  if outcome.is_kept {
    "Charter kept: the {describe(asked)} arrived in time, and paid {asked.occasion.fee} coins."
  } else {
    "Charter missed: time is up for the {describe(asked)}, so there's no fee."
  }
}

fn describe(asked: Offer) -> Text {
  "{asked.occasion.title.lower_ascii()} from {asked.from.title} to {asked.to.title}"
}
