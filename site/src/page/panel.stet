// The panel beside the chart: the company's figures, its charters, and each round with its boats.
import icons { Icon }
import widgets/dialog
import ./board { BoatCard, RoundCard }
import ./charter_card { CharterCard }
import ./deck_plan { DeckPlan }
import ./help
import ./lookout
import ./calls { Calls }
import ./planner { DraftCard }
import ./session
import ./boatyard { Boatyard }

pub view Panel() {
  // This leaves out any bounce past the end, which a phone may allow.
  var scrolled = 0.0

  // The contents always reach the foot of what's in sight. If they could end above it, the browser
  // would scroll back whenever something went, and put another Sell button under the pointer.
  <aside
    id="panel"
    class="panel"
    on.scroll={@scrolled = event.top + min(event.distance_to_bottom, 0)}
  >
    <div class="contents" style.min-height="calc(100% + {@scrolled}px)"><Contents/></div>
  </aside>
}

view Contents() {
  <h1>"Last On, First Ashore"</h1>
  <Figures/>
  if planner.draft is some(draft) {
    <DraftCard shown={draft}/>
  } else {
    <button class="primary" on.click={planner.begin()}>
      <Icon name={icons.route}/>"Draw a round"
    </button>
  }
  <CharterCard/>
  if planner.draft is none { <Rounds/> }
  if session.world.is_overcrowded() {
    // This comes after the boats, so that it never moves a Sell button from under the pointer.
    <p class="alert warning" role="alert">"Too many are traveling for anyone else to set out."</p>
  }
  <footer>
    if planner.draft is none {
      <p>"Drag from island to island to draw a round. Tap a boat or an island to watch it."</p>
    }
    <button class="link" on.click={help.open()}>"How to play"</button>
  </footer>
}

view Rounds() {
  live rounds = board.rounds(session.world.fleet, session.world.charters.party())
  live retiring = board.boats(session.world.fleet, none, session.world.charters.party())

  for round in @rounds { <Round round={round}/> }
  if @rounds.is_empty() {
    <p class="empty">"There are no rounds, so nobody can leave their island."</p>
  }
  if not @retiring.is_empty() {
    <section class="round" aria-label="Retiring">
      <header><h2>"Finishing their last calls"</h2></header>
      for boat in @retiring { <Boat boat={boat} is_retiring={true}/> }
    </section>
  }
}

view Figures() {
  live tally = session.world.tally
  live coins = session.world.fleet.coins
  live waiting = session.world.piers.sum(pier => pier.queue.vehicles.size)

  <dl class="figures">
    <div><dt>"Coins"</dt><dd>{@coins.with_commas()}</dd></div>
    <div><dt>"Arrived"</dt><dd>{@tally.arrived.with_commas()}</dd></div>
    <div><dt>"Waiting"</dt><dd>{@waiting}</dd></div>
    <div><dt>"Stayed home"</dt><dd>{@tally.stayed_home.with_commas()}</dd></div>
  </dl>
}

view Round(round: RoundCard) {
  var is_buying = false

  <section class="round" aria-label="Round {round.number}">
    <header>
      <h2>"Round {round.number}"</h2>
      <button
        class="ghost small"
        aria-label="Redraw round {round.number}"
        on.click={planner.begin(round.number)}
      >
        <Icon name={icons.pencil}/>"Redraw"
      </button>
      <button
        class="ghost small"
        aria-label="Add a boat to round {round.number}"
        on.click={@is_buying = true}
      >
        <Icon name={icons.plus}/>"Boat"
      </button>
    </header>
    <Calls ports={round.ports}/>
    for boat in round.boats { <Boat boat={boat}/> }
    if @is_buying {
      <dialog.Dialog aria-label="Add a boat" on.close={@is_buying = false}>
        <h2>"Another boat for round {round.number}"</h2>
        <Boatyard
          on.choose={
            session.add_boat(round.number, value)
            @is_buying = false
          }
        />
        <footer><button on.click={@is_buying = false}>"Not now"</button></footer>
      </dialog.Dialog>
    }
  </section>
}

view Boat(boat: BoatCard, is_retiring: Bool = false) {
  live is_watched = lookout.subject == some(:boat(boat.id))

  <div class="boat">
    <button
      class="plain"
      aria-label="Follow {boat.name}"
      aria-pressed={@is_watched}
      on.click={lookout.watch(if @is_watched { none } else { :boat(boat.id) })}
    >
      <DeckPlan
        model={boat.model}
        tiles={boat.tiles}
        label="{boat.name}'s deck: {boat.manifest()}"
      />
      <span class="about"><strong>{boat.name}</strong><small>{boat.doing}</small></span>
    </button>
    if not is_retiring {
      <button
        class="ghost icon small"
        aria-label="Sell {boat.name}"
        data-tip="Sell this {boat.model.title} for {boat.model.price} coins"
        on.click={sell(boat)}
      >
        <Icon name={icons.x}/>
      </button>
    }
  </div>
}

// A round that has ended can't be brought back, so selling its last boat asks first.
action sell(boat: BoatCard) {
  skip if running

  if session.world.fleet.round_ended_by(boat.id) is some(number) {
    is_confirmed = await dialog.confirm(
      "Sell {boat.name} for {boat.model.price} coins?",
      detail: "She's the last boat on round {number}, so that round will end.",
      accept: "Sell her",
      decline: "Keep her",
      is_destructive: true,
    )
    if not is_confirmed { return }
  }

  session.retire(boat.id)
}
