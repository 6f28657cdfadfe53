import ../chart/islands
import ../rules/models { Model }
import ../rules/ports { Port }

fn sail(deck: Deck, model: Model, seconds: Int, boats_ahead: Int = 0) -> Voyage {
  var voyage = Voyage(deck, Hull.of(model))
  for _ in 0..seconds * 10 { voyage.step(0.1, boats_ahead) }
  voyage
}

test "a boat berths with the ramp that the rules say is ashore touching the pier" {
  model = each(Model.all)
  var deck = Deck.new(model, :rowan)
  for port in [Port.gorse, Port.harebell, Port.yarrow] {
    deck.add_call(port)
    voyage = sail(deck, model, 60)
    _ = deck.arrive()
    reach = Hull.of(model).standoff()
    ramp_tip = voyage.pose().place(if deck.ramp() == :bow { reach } else { -reach })
    expect voyage.is_over()
    expect (ramp_tip - islands.island(port).pier_head().at).length() < 0.3
  }
}

test "a boat waits well off a pier that's taken" {
  var deck = Deck.new(:otter, :rowan)
  deck.add_call(:gorse)
  voyage = sail(deck, :otter, 60, boats_ahead: 1)
  expect voyage.to_go() > 80 and voyage.speed < 0.1 and voyage.is_held
}
