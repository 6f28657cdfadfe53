// The panel's card for charters. Its height never changes, so it never moves a Sell button.
import icons { Icon }
import ../world/charters { Charter }
import ../world/offer { Offer }
import ./calls { Calls }
import ./charter_report { Whereabouts }
import ./lookout
import ./session
import ./wording

pub view CharterCard() {
  live record = session.world.charters

  // The card takes the focus when its button goes. Giving it to the next button could scroll the
  // panel.
  <section class="charters" aria-label="Charters" tabindex="-1">
    <header>
      <h2>"Charters"</h2>
      <span class="record">"{@record.kept()} kept, {@record.missed()} missed"</span>
    </header>
    match @record.stage {
      :idle => <p class="muted">
        "The next offer comes at {wording.time_of_day(charters.offer_hour)}."
      </p>
      :offered(asked) => {
        <Terms asked={asked}/>
        <Acceptance asked={asked}/>
      }
      :under_way(charter) => {
        <Terms asked={charter.offer}/>
        <Progress charter={charter}/>
      }
    }
    <p class="pennant" class.won={@record.pennant_day() is not none}>
      <Icon name={icons.flag_triangle_right}/>{charter_report.pennant(@record)}
    </p>
  </section>
}

view Terms(asked: Offer) {
  <div class="terms">
    <strong>{asked.occasion.title}</strong>
    <span>"{asked.occasion.fee} coins"</span>
  </div>
  <Calls ports={[asked.from, asked.to]}/>
  <p>{charter_report.makeup(asked.occasion)}</p>
  <p>{charter_report.fit(asked.occasion)}</p>
}

view Acceptance(asked: Offer) {
  live obstacle = session.world.obstacle_to(asked)

  <div class="action">
    <button
      class="small"
      disabled={@obstacle is not none}
      aria-describedby="charter-note"
      on.click={session.accept_charter()}
    >
      "Accept"
    </button>
    <span id="charter-note" class.obstacle={@obstacle is not none}>
      if @obstacle is some(found) {
        {charter_report.reason(found)}
      } else {
        "It must arrive within {charters.hours_allowed} hours."
      }
    </span>
  </div>
}

view Progress(charter: Charter) {
  live place = Whereabouts.of(session.world, charter)

  <div class="action">
    <button class="small" on.click={lookout.watch(@place.subject)}>
      <Icon name={icons.eye}/>{@place.words}
    </button>
    <span role="timer">{charter_report.time_left(charter, session.world.time)}</span>
  </div>
}
