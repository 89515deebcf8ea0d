// The screen for a job: the house on one side, and the next step on the other.
import widgets/dialog
import ../advice { Step }
import ../desk
import ../job { Job }
import ../overview
import ../visit { Entry, Visit }
import ./house { House }
import ./own_turn { OwnTurn }
import ./pass_step { Dropped, PassStep, PlanStep }
import ./record { Progress, Readings }
import ./step { StepView }

// What the fitter has chosen to do in place of the advised step.
type Detour = room(Size) | own_turn | early_card | plan

pub view Work(visit: Visit, is_practice: Bool) {
  // A detour is kept with the round that it began in, so that any adjustment ends it.
  var chosen: (Detour, Int)? = none

  live job = visit.job
  live detour = if @chosen is some((detour, round)) and round == @job.round { detour } else { none }
  live advised: Step = if visit.pass is some(pass) {
    :turn(pass.next_turn())
  } else {
    advice.next_step(@job)
  }

  live step = if @detour is some(:room(at)) { advice.step_in(@job, at) } else { @advised }
  live lines = overview.lines(@job)
  live is_stopped = @detour == :early_card and visit.pass is none
  live plan = visit.plan()
  live shown_plan = if @detour == :plan { @plan } else { none }
  live shown_pass = if @detour is some(:room(_)) { none } else { visit.pass }

  fn go(next: Detour?) {
    @chosen = next.map(it => (it, @job.round))
    if next != :own_turn { Window.focus("step-title") }
  }

  fn enter(entry: Entry) {
    desk.enter(entry, @job.round, is_practice)
    go(none)
  }

  action ask_to_read_again() {
    skip if running

    // Another tab may begin a new job while a question is open.
    shown_round = @job.round
    detail = "Do this if anything has changed, such as the pump's speed, or if the readings are old. This round's readings will no longer count."
    if await dialog.confirm(
      "Read every radiator again?",
      detail: detail,
      accept: "Read them again",
    ) {
      desk.enter(:restarted, shown_round, is_practice)
      go(none)
    }
  }

  action ask_to_end() {
    skip if running

    if is_practice {
      if await dialog.confirm("Start the practice again?", accept: "Start again") {
        desk.restart_practice()
        go(none)
      }
    } else {
      shown_round = @job.round
      detail = "Its readings, repairs and card will go, so print the card first. The list of radiators stays, with their settings as they are now, for you to correct or clear."
      if await dialog.confirm(
        "End this job?",
        detail: detail,
        accept: "End it",
        is_destructive: true,
      ) {
        desk.end_job(shown_round)
      }
    }
  }

  <main class="two-sides">
    <div class="screen-only">
      <House
        lines={@lines}
        current={if @is_stopped or @shown_plan is not none { none } else { room_of(@step) }}
        is_pickable={true}
        on.pick={go(:room(value))}
      />
    </div>
    <section class="panel" aria-label="Next step">
      if @detour is none or @shown_pass is not none { <Dropped job={@job} turns={visit.dropped}/> }
      if @shown_pass is some(pass) {
        <PassStep key={pass} job={@job} pass={pass} on.enter={enter(value)}/>
      } else if @shown_plan is some(shown) {
        <PlanStep
          job={@job}
          plan={shown}
          on.start={enter(:pass_started(shown))}
          on.cancel={go(none)}
        />
      } else {
        <StepView
          visit={visit}
          step={@step}
          is_practice={is_practice}
          is_stopped={@is_stopped}
          has_plan={@plan is not none}
          on.enter={enter(value)}
          on.plan={go(:plan)}
          on.cancel={go(none)}
        />
      }
      <footer class="row screen-only">
        if @is_stopped {
          <button class="ghost small" on.click={go(none)}>"Carry on balancing"</button>
        } else if visit.pass is none and @step is :turn(_) | :open_shut(_) {
          <button class="ghost small" on.click={go(:early_card)}>"Stop here"</button>
        }
        if @job.may_balance() {
          <button class="ghost small" on.click={go(:own_turn)}>"Enter my own turn"</button>
        }
        if not @job.is_all_unread() {
          <button class="ghost small" on.click={ask_to_read_again()}>"Read again"</button>
        }
        <button class="ghost small" on.click={ask_to_end()}>
          if is_practice { "Start over" } else { "End the job" }
        </button>
      </footer>
    </section>
    <div class="records screen-only">
      <Readings lines={@lines}/>
      <Progress job={@job}/>
    </div>
    if @detour == :own_turn and @job.may_balance() {
      <OwnTurn
        job={@job}
        first_room={likeliest_room(@job, @advised)}
        on.turn={enter(:turned(value))}
        on.close={@chosen = none}
      />
    }
  </main>
}

fn room_of(step: Step) -> Size? {
  match step {
    :read(at) | :mend(at, _) => at
    :turn(turn) | :open_shut(turn) => turn.room
    :start_heating | :balanced | :stalled => none
  }
}

// The valve that the fitter most likely means: the one that's advised, or the one just turned.
fn likeliest_room(job: Job, advised: Step) -> Size {
  if advised is :turn(turn) | :open_shut(turn) { return turn.room }
  if job.log.last() is some(:turned(turn)) { turn.room } else { 0 }
}
