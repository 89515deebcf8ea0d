// The screen for a job: the house on one side, and the next step on the other.
import ../advice { Step }
import ../desk { Entry }
import ../job { Job }
import ../overview
import ./fault_step { FaultStep, NoHeatStep }
import ./house { House }
import ./parts { StepButton }
import ./reading_step { ReadingStep }

pub view Work(job: Job, is_practice: Bool) {
  // A room that the fitter has chosen to go to out of turn, and the round that it was chosen in.
  var picked: (Size, Int)? = none

  live advised = advice.next_step(job)
  live step = if @picked is some((at, round)) and round == job.round {
    advice.step_in(job, at)
  } else {
    @advised
  }

  live lines = overview.lines(job)

  fn enter(entry: Entry) {
    desk.enter(entry)
    @picked = none
    Window.focus("step-title")
  }

  fn pick(at: Size) {
    @picked = (at, job.round)
    Window.focus("step-title")
  }

  <main class="work">
    <div class="picture">
      <House lines={@lines} current={room_of(@step)} is_pickable={true} on.pick={pick(value)}/>
    </div>
    <section class="step" aria-label="Next step">
      match @step {
        :read(at) => <ReadingStep
          key={(at, job.round)}
          job={job}
          at={at}
          is_practice={is_practice}
          on.save={enter(:reading(at, value, job.round))}
        >
          if job.rooms[at].reading() is not none {
            <p><button class="link" on.click={@picked = none}>"Keep it as it is"</button></p>
          } else if is_practice {
            <div class="shortcut-box">
              "This house is simulated. Measure each radiator, or skip the legwork."
              <StepButton on.press={enter(:practice_readings)}>"Read them all"</StepButton>
            </div>
          }
        </ReadingStep>
        :mend(at, fault) => <FaultStep
          job={job}
          at={at}
          fault={fault}
          on.mend={enter(:mended(at, fault))}
          on.excuse={enter(:excused(at, fault))}
        />
        :start_heating => <NoHeatStep on.restart={enter(:restarted)}/>
        else => {}
      }
    </section>
  </main>
}

fn room_of(step: Step) -> Size? {
  match step {
    :read(at) | :mend(at, _) => at
    :turn(turn) | :open_shut(turn) => turn.room
    :start_heating | :balanced | :stalled => none
  }
}
