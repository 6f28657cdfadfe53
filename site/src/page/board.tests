import ../rules/queue { Queue }

test "a deck plan shows each vehicle where it's parked, and says who's aboard" {
  var ferry = Ferry(2, :puffin, 1, :rowan, :gorse), queue = Queue()
  queue.join(Vehicle { id: 1, kind: :truck, destination: :gorse })
  queue.join(Vehicle { id: 2, kind: :car, destination: :thrift })
  _ = ferry.load_from(edit queue, Map.of([Port.gorse, Port.thrift], port => (port, Port.gorse)))

  // The first lane runs from 9.5 m aft of the middle of the deck to 5.5 m ahead of it.
  card = BoatCard.of(ferry, [])
  expect card.tiles.map(tile => (tile.id, tile.ahead, tile.port))
    == [(1, F32(0), Port.gorse), (2, F32(-7.5), Port.gorse)]
  expect card.tiles.all(tile => (tile.right + 2.9).abs() < 0.01)
  expect (card.name, card.doing, card.manifest())
    == ("Isla", "To Gorse", "1 for Gorse, 1 for Thrift")
}

expect [1, 11, 12].map(name_of) == ["Morag", "Mairi", "Morag 2"]
