// The world that's being played, and the player's orders to it.
import router
import widgets/toasts
import ./news { Newsdesk }
import ../rules/models { Model }
import ../rules/rounds { Round }
import ../world/world { World }

// The world moves in steps of at most this long, however fast it's running.
const longest_step = 0.1

pub table Pace | factor: F64 {
  paused       | 0.0
  normal       | 1.0
  fast         | 3.0
}

pub var world = World.under_way(1)
pub var pace = Pace.normal
var newsdesk = Newsdesk(@world.season())
var has_given_orders = false

// The game isn't saved, but until the player's first order there's nothing of theirs to lose.
task guard_the_game {
  run while @has_given_orders

  await router.ask_before_leaving("This game isn't saved. Leave it?")
}

pub fn set_pace(chosen: Pace) { @pace = chosen }

pub fn toggle_pace(chosen: Pace) {
  @pace = if @pace == chosen { :normal } else { chosen }
}

pub fn advance(real_seconds: F64) {
  seconds = real_seconds * @pace.factor
  steps = (seconds / longest_step).ceil().to_int_clamped(0, 100)
  for _ in 0..steps { @world.step(F32(seconds / F64(steps))) }
  var headlines = @newsdesk.headlines(@world.season(), @world.tally)
  headlines.append(@newsdesk.charter_headlines(@world.charters))
  for headline in headlines { toasts.show(headline, duration: 9s) }
}

pub fn start_round(round: Round, model: Model) {
  @world.start_round(round, model)
  @has_given_orders = true
}

pub fn redraw(number: Int, round: Round) {
  @world.redraw(number, round)
  @has_given_orders = true
}

pub fn add_boat(number: Int, model: Model) {
  @world.add_boat(number, model)
  @has_given_orders = true
}

pub fn accept_charter() {
  if @world.accept_charter() { @has_given_orders = true }
}

pub fn retire(ferry: Int) {
  @world.retire(ferry)
  @has_given_orders = true
}
