// The keys, and the page that explains the game.
import widgets/dialog
import widgets/shortcuts { Command }
import ../world/charters
import ./lookout
import ./planner
import ./session
import ./wording

type Action = draw | pause | hurry | zoom_in | zoom_out | back | explain

// As a constant, this would hold up the claim in app.stet, whose proof can't check the keys.
fn commands() -> List<Command<Action>> {
  [
    Command { id: :draw, label: "Draw a round", keys: "n" },
    Command { id: :pause, label: "Pause, or go on", keys: "p" },
    Command { id: :hurry, label: "Fast forward", keys: "f" },
    Command { id: :zoom_in, label: "Zoom in", keys: "i" },
    Command { id: :zoom_out, label: "Zoom out", keys: "o" },
    Command { id: :back, label: "Cancel, and show the whole chart", keys: "escape" },
    Command { id: :explain, label: "How to play", keys: "?" },
  ]
}

var listener = shortcuts.Listener()
var is_open = false

pub fn open() { @is_open = true }

pub fn press(event: KeyEvent) {
  match @listener.press(event, commands()) else return {
    :draw => planner.begin()
    :pause => session.toggle_pace(:paused)
    :hurry => session.toggle_pace(:fast)
    :zoom_in => lookout.zoom(2)
    :zoom_out => lookout.zoom(0.5)
    :explain => open()
    :back => {
      planner.cancel()
      lookout.watch(none)
    }
  }
}

pub view Help() {
  if @is_open {
    time = wording.time_of_day(charters.offer_hour)
    hours = wording.number(charters.hours_allowed)
    count = wording.number(charters.kept_for_pennant)

    <dialog.Dialog class="help" aria-label="How to play" on.close={@is_open = false}>
      <h2>"How to play"</h2>
      <p>
        "Each vehicle is the color of the island that it's bound for. "
        "Drag from island to island to draw a round, and choose a boat to work it. "
        "Vehicles change boats where rounds meet, and a dot on the roof shows where. "
        "While a pier's road is full, that keeps at home both its own islanders "
        "and those who would change boats there."
      </p>
      <p>
        "Nobody can overtake in a deck lane. So the loader leaves behind whoever is too long (−), "
        "or would trap someone or be trapped (×). They're considered first at the next sailing."
      </p>
      <p>
        "A boat with one ramp has to turn and back in, and its last on are first ashore. "
        "A boat with two comes straight in, and those for the next port drive through."
      </p>
      <p>
        "A charter is a party that sails together or not at all, and its vehicles have rings. "
        "It's waved up each queue, but never past anyone who was left behind. "
        "One is offered at {time}. Accept it, and get it all there within {hours} hours for the fee. "
        "Keep {count} to win the Islands' Pennant."
      </p>
      <p>"Arrivals pay for more boats, and open the outer piers. A boat sells for what it cost."</p>
      <p>"To move the chart without a pointer, Tab to it and use the arrow keys."</p>
      <shortcuts.Sheet commands={commands()}/>
      <footer>
        <button class="primary" on.click={@is_open = false}>"Back to the boats"</button>
      </footer>
    </dialog.Dialog>
  }
}
