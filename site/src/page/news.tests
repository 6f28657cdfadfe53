import ../rules/ports { Port }
import ../world/calendar { Date }

fn season(day: Int, hour: F32, open: Int = 4, fair: Port? = none) -> Season {
  Season { date: Date { day, hour }, open_ports: Port.all[..open], arrived: 0, fair }
}

test "a new pier and a fair are each announced once" {
  var desk = Newsdesk(season(2, 1))
  expect desk.headlines(season(2, 2, open: 5), Tally {})
    == ["Thrift's pier has opened. Draw a round that calls there."]
  expect desk.headlines(season(2, 6, open: 5, fair: :harebell), Tally {})
    == ["It's fair day on Harebell. Everyone will want to go, and then to come home."]
  expect desk.headlines(season(2, 7, open: 5, fair: :harebell), Tally {}).is_empty()
}

test "each day's figures are its own" {
  var desk = Newsdesk(season(1, 23))
  expect desk.headlines(season(2, 0), Tally { arrived: 90, stayed_home: 7 })
    == ["Day 1 is over: 90 arrived, and 7 stayed home."]
  expect desk.headlines(season(3, 0), Tally { arrived: 200, stayed_home: 10 })
    == ["Day 2 is over: 110 arrived, and 3 stayed home. That's your best day yet."]
}
