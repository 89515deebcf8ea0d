// The screen for a job: the house on one side, and the next step on the other.
import widgets/dialog
import ../advice { Step }
import ../card
import ../desk { Entry }
import ../job { Job }
import ../overview
import ./fault_step { FaultStep, NoHeatStep }
import ./house { House }
import ./own_turn { OwnTurn }
import ./parts { StepButton }
import ./reading_step { ReadingStep }
import ./record { Progress, Readings }
import ./settings_card { SettingsCard }
import ./turn_step { TurnStep }

pub view Work(job: Job, is_practice: Bool) {
  // A room that the fitter has chosen to go to out of turn, and the round that it was chosen in.
  var picked: (Size, Int)? = none

  // The round in which the fitter began to enter a turn of their own.
  var turning_in: Int? = none

  // The round in which the fitter asked for the card, although there were turns still to make.
  var stopped_in: Int? = none

  live advised = advice.next_step(job)
  live step = if @picked is some((at, round)) and round == job.round {
    advice.step_in(job, at)
  } else {
    @advised
  }

  live is_turning = @step is :turn(_) | :open_shut(_)
  live shows_card = @step is :balanced | :stalled or (@is_turning and @stopped_in == job.round)
  live lines = overview.lines(job)

  fn enter(entry: Entry) {
    desk.enter(entry)
    (@picked, @turning_in) = (none, none)
    Window.focus("step-title")
  }

  fn pick(at: Size) {
    @picked = (at, job.round)
    Window.focus("step-title")
  }

  action ask_to_read_again() {
    skip if running

    detail = "Do this if anything has changed, such as the pump's speed, or if the readings are old. This round's readings will no longer count."
    if await dialog.confirm(
      "Read every radiator again?",
      detail: detail,
      accept: "Read them again",
    ) {
      enter(:restarted)
    }
  }

  <main class="two-sides">
    <div class="screen-only">
      <House lines={@lines} current={room_of(@step)} is_pickable={true} on.pick={pick(value)}/>
    </div>
    <section class="panel" aria-label="Next step">
      match @step {
        _ if @shows_card => if card.write(job) is some(sheet) {
          <SettingsCard sheet={sheet} heading="The practice house"/>
        }
        :read(at) => <ReadingStep
          key={(at, job.round)}
          job={job}
          at={at}
          is_practice={is_practice}
          on.save={enter(:reading(at, value, job.round))}
        >
          if job.rooms[at].reading() is not none {
            <p><button class="link" on.click={@picked = none}>"Keep it as it is"</button></p>
          } else if is_practice {
            <div class="shortcut-box">
              "This house is simulated. Measure each radiator, or skip the legwork."
              <StepButton on.press={enter(:practice_readings)}>"Read them all"</StepButton>
            </div>
          }
        </ReadingStep>
        :mend(at, fault) => <FaultStep
          job={job}
          at={at}
          fault={fault}
          on.mend={enter(:mended(at, fault))}
          on.excuse={enter(:excused(at, fault))}
        />
        :start_heating => <NoHeatStep on.restart={enter(:restarted)}/>
        :turn(turn) | :open_shut(turn) => <TurnStep
          job={job}
          turn={turn}
          on.done={enter(:turned(turn))}
        />
        :balanced | :stalled => {}
      }
      <footer class="row screen-only">
        if @is_turning {
          <button
            class="ghost small"
            on.click={@stopped_in = if @shows_card { none } else { job.round }}
          >
            if @shows_card { "Carry on balancing" } else { "Stop here" }
          </button>
        }
        if job.may_balance() {
          <button class="ghost small" on.click={@turning_in = job.round}>
            "Enter my own turn"
          </button>
        }
        if not job.is_all_unread() {
          <button class="ghost small" on.click={ask_to_read_again()}>"Read again"</button>
        }
      </footer>
    </section>
    <div class="records screen-only">
      <Readings lines={@lines}/>
      <Progress job={job}/>
    </div>
    if @turning_in == job.round and job.may_balance() {
      <OwnTurn
        job={job}
        first_room={likeliest_room(job, @advised)}
        on.turn={enter(:turned(value))}
        on.close={@turning_in = none}
      />
    }
  </main>
}

fn room_of(step: Step) -> Size? {
  match step {
    :read(at) | :mend(at, _) => at
    :turn(turn) | :open_shut(turn) => turn.room
    :start_heating | :balanced | :stalled => none
  }
}

// The valve that the fitter most likely means: the one that's advised, or the one just turned.
fn likeliest_room(job: Job, advised: Step) -> Size {
  if advised is :turn(turn) | :open_shut(turn) { return turn.room }
  if job.log.last() is some(:turned(turn)) { turn.room } else { 0 }
}
