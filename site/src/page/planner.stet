// The draft that's on the chart, and the card on which it's finished.
import icons { Icon }
import ../rules/models { Model }
import ../rules/ports { Port }
import ./boatyard { Boatyard }
import ./draft { Draft }
import ./lookout
import ./calls { Calls }
import ./session

pub var draft: Draft? = none

// A draft that's under way is kept, since only finishing or canceling it may end it.
pub fn begin(replaces: Int? = none) {
  if @draft is none { @draft = Draft { replaces } }
  lookout.watch(none)
}

pub fn cancel() { @draft = none }

// A drag from an island begins a draft, if there isn't one.
pub fn pass_over(port: Port) {
  if not session.world.is_open(port) { return }
  if @draft is none { @draft = Draft {} }
  if edit @draft is some(draft) { draft.pass_over(port) }
}

pub fn toggle(port: Port) {
  if session.world.is_open(port) and edit @draft is some(draft) { draft.toggle(port) }
}

fn launch(model: Model) {
  session.start_round(@draft?.round() else return, model)
  cancel()
}

fn replace_round(number: Int) {
  session.redraw(number, @draft?.round() else return)
  cancel()
}

pub view DraftCard(shown: Draft) {
  // Coming down from the panel's top stops at the card's own top if it's too tall to show whole.
  task come_into_sight {
    restart on shown.ports

    Window.scroll("panel", 0, 0)
    Window.scroll_into_view("draft")
  }

  <section id="draft" class="round draft" aria-label="Draft">
    <header>
      <h2>
        if shown.replaces is some(number) { "Redraw round {number}" } else { "A new round" }
      </h2>
      <button class="ghost icon small" aria-label="Cancel" on.click={cancel()}>
        <Icon name={icons.x}/>
      </button>
    </header>
    <Calls ports={shown.ports}/>
    <p class="muted" role="status">{shown.hint()}</p>
    if shown.round() is not none {
      if shown.replaces is some(number) {
        <button class="primary" on.click={replace_round(number)}>"Use this round"</button>
      } else {
        <Boatyard on.choose={launch(value)}/>
      }
    }
  </section>
}
