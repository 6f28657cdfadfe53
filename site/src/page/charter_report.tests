import ../rules/ports { Port }
import ../world/charters { with_record }
import ../world/offer { Offer }

expect makeup(:sheep_sale) == "Three trucks: 11, 11, 11 m"
expect makeup(:road_gang) == "Four trucks: 11, 11, 11, 11 m"
expect makeup(:funfair) == "Two trucks, two campers, van: 11, 11, 6, 6, 5 m"
expect fit(:road_gang) == "Fits an empty Selkie or Narwhal."
expect reason(:road_full(:harebell)) == "Harebell's road is full."
expect reason(:too_many(400)) == "More than 400 would be traveling."
expect pennant(with_record([true; 6])) == "Keep 7 to win the Islands' Pennant."
expect pennant(with_record([true; 8])) == "The Islands' Pennant was won on Day 7."

test "the time left runs down from twelve hours to none" {
  asked = Offer { day: 1, occasion: :wedding, from: :harebell, to: :rowan }
  charter = Charter { offer: asked, vehicles: [], due: 170 }
  expect [70.0, 119.3, 170.0].map(now => time_left(charter, now))
    == ["12 h 00 min left", "6 h 05 min left", "0 h 00 min left"]
}

test "a party is followed from its queue, through a change of boats, to its island" {
  var seen = World(1), places = List<Whereabouts>()
  seen.redraw(1, [:harebell, :gorse])
  seen.start_round([:gorse, :rowan], :puffin)
  seen.accept_charter()
  while seen.charters.stage is :under_way(charter) {
    place = Whereabouts.of(seen, charter)
    if places.last() != place { places.push(place) }
    seen.step(0.1)
  }

  expect places.map(place => (place.words, place.subject)) == [
    ("Waiting at Harebell", Subject.pier(Port.harebell)),
    ("Aboard Isla", :boat(2)),
    ("Changing at Gorse", :pier(:gorse)),
    ("Waiting at Gorse", :pier(:gorse)),
    ("Aboard Ailsa", :boat(4)),
    ("Arriving at Rowan", :pier(:rowan)),
  ]
}
