// The plan for a pass, and going round the house with it.
import ../job { Job, Turn }
import ../overview
import ../pass { Pass }
import ../valve { Valve }
import ../visit { Entry }
import ./heading { Heading }
import ./turn_step { Forecast, HowToTurn }

pub view PlanStep(job: Job, plan: Pass, on.start, on.cancel) {
  <Heading over="Plan for a pass">"Turn {plan.turns.size} valves, and then wait once"</Heading>
  <ol class="plan">
    for turn in plan.turns key turn.room {
      valve = job.valve(turn.room)
      <li>
        <b>"{job.name(turn.room)}:"</b>
        " {if turn.is_closing() { "close" } else { "open" }} from {valve.setting()} "
        <span>"to {Valve { ..valve, open: turn.to }.setting()}"</span>
      </li>
    }
  </ol>
  <Forecast job={job} shifts={overview.shifts(job, plan.turns)}/>
  <div class="row">
    <button class="primary" on.click={on.start()}>"Start the pass"</button>
    <button on.click={on.cancel()}>"Cancel"</button>
  </div>
}

// The caller's key gives each turn buttons of its own, so that if another tab moves the pass on,
// the focus isn't left on one that now enters the next turn. Double taps are dropped by taps.stet.
pub view PassStep(job: Job, pass: Pass, on.enter: Entry) {
  <HowToTurn
    job={job}
    turn={pass.next_turn()}
    over="Pass: turn {pass.made + 1} of {pass.made + pass.turns.size}"
  />
  <div class="row">
    <button class="primary" on.click={on.enter(:pass_turned(pass))}>"I've turned it"</button>
    <button on.click={on.enter(:pass_seized(pass))}>"It won't turn"</button>
    <button on.click={on.enter(:pass_skipped(pass))}>"Skip this one"</button>
    <button on.click={on.enter(:pass_ended(pass))}>"End the pass here"</button>
  </div>
  <small class="muted">
    "There's no wait between turns. Every radiator is read after the last."
  </small>
}

pub view Dropped(job: Job, turns: List<Turn>) {
  for turn in turns key turn.room {
    <p class="alert warning" role="alert">
      "{job.name(turn.room)}'s turn is dropped, since {why_dropped(job, turn)}."
    </p>
  }
}

// If the job would allow the turn now, it's the closings before it that would leave no other path.
fn why_dropped(job: Job, turn: Turn) -> Text {
  if job.blockages().find(true) is some(blocked) {
    "{job.name(blocked)} is blocked, and the pump would be left with no clear path"
  } else if job.allows(turn) {
    "it would by then have the only lockshield that's fully open"
  } else {
    "it has the only lockshield that's fully open"
  }
}
