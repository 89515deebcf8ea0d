// The plan for a pass.
import ../job { Job }
import ../overview
import ../pass { Pass }
import ../valve { Valve }
import ./heading { Heading }
import ./turn_step { Forecast }

pub view PlanStep(job: Job, plan: Pass, on.cancel) {
  <Heading over="Plan for a pass">"Turn {plan.turns.size} valves, and then wait once"</Heading>
  <ol class="plan">
    for turn in plan.turns key turn.room {
      valve = job.valve(turn.room)
      <li>
        <b>"{job.name(turn.room)}:"</b>
        " {if turn.is_closing() { "close" } else { "open" }} from {valve.setting()} "
        <span>"to {Valve { ..valve, open: turn.to }.setting()}"</span>
      </li>
    }
  </ol>
  <Forecast job={job} shifts={overview.shifts(job, plan.turns)}/>
  <div class="row">
    <button on.click={on.cancel()}>"Cancel"</button>
  </div>
}
