// The clock, and the buttons that set its pace.
import icons { Icon }
import ./session { Pace }
import ./wording

pub view Clock() {
  live day = session.world.date().day
  live hour = session.world.date().hour.to_int_clamped(0, 23)

  <div class="clock">
    <span role="timer">"Day {@day}, {wording.time_of_day(@hour)}"</span>
    <div class="segmented" role="group" aria-label="Pace">
      <PaceButton pace={:paused} label="Pause"><Icon name={icons.pause}/></PaceButton>
      <PaceButton pace={:normal} label="Play"><Icon name={icons.play}/></PaceButton>
      <PaceButton pace={:fast} label="Fast forward"><Icon name={icons.fast_forward}/></PaceButton>
    </div>
  </div>
}

view PaceButton(pace: Pace, label: Str, children: view()) {
  <button
    class="icon small"
    aria-label={label}
    aria-pressed={session.pace == pace}
    on.click={session.set_pace(pace)}
  >
    children()
  </button>
}
