// The panel beside the chart: the company's figures, and each round with its boats.
import icons { Icon }
import ../rules/ports { Port }
import ./board { BoatCard, RoundCard }
import ./deck_plan { DeckPlan }
import ./lookout
import ./session

pub view Panel() {
  live rounds = board.rounds(session.world.fleet)
  live retiring = board.boats(session.world.fleet, none)

  <aside class="panel">
    <h1>"Last On, First Ashore"</h1>
    <Figures/>
    for round in @rounds { <Round round={round}/> }
    if @rounds.is_empty() {
      <p class="empty">"There are no rounds, so nobody can leave their island."</p>
    }
    if not @retiring.is_empty() {
      <section class="round" aria-label="Retiring">
        <header><h2>"Finishing their last calls"</h2></header>
        for boat in @retiring { <Boat boat={boat} is_retiring={true}/> }
      </section>
    }
  </aside>
}

view Figures() {
  live tally = session.world.tally
  live coins = session.world.fleet.coins
  live waiting = session.world.piers.sum(pier => pier.queue.vehicles.size)

  <dl class="figures">
    <div><dt>"Coins"</dt><dd>{@coins.with_commas()}</dd></div>
    <div><dt>"Arrived"</dt><dd>{@tally.arrived.with_commas()}</dd></div>
    <div><dt>"Waiting"</dt><dd>{@waiting}</dd></div>
    <div><dt>"Stayed home"</dt><dd>{@tally.stayed_home.with_commas()}</dd></div>
  </dl>
}

view Round(round: RoundCard) {
  <section class="round" aria-label="Round {round.number}">
    <header><h2>"Round {round.number}"</h2></header>
    <Calls ports={round.ports}/>
    for boat in round.boats { <Boat boat={boat}/> }
  </section>
}

// The ports of a round, in order.
pub view Calls(ports: [Port]) {
  <ol class="calls">
    for port in ports { <li class="port-{port.name}">{port.title}</li> }
  </ol>
}

view Boat(boat: BoatCard, is_retiring: Bool = false) {
  live is_watched = lookout.subject == some(:boat(boat.id))

  <div class="boat">
    <button
      class="plain"
      aria-label="Follow {boat.name}"
      aria-pressed={@is_watched}
      on.click={lookout.watch(if @is_watched { none } else { :boat(boat.id) })}
    >
      <DeckPlan
        model={boat.model}
        tiles={boat.tiles}
        label="{boat.name}'s deck: {boat.manifest()}"
      />
      <span class="about"><strong>{boat.name}</strong><small>{boat.doing}</small></span>
    </button>
    if not is_retiring {
      <button
        class="ghost icon small"
        aria-label="Sell {boat.name}"
        data-tip="Sell this {boat.model.title} for {boat.model.price} coins"
        on.click={session.retire(boat.id)}
      >
        <Icon name={icons.x}/>
      </button>
    }
  </div>
}
