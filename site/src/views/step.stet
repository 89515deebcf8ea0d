// Chooses the view for a step of the advice.
import locale
import ../advice { Step }
import ../card
import ../visit { Entry, Visit }
import ./fault_step { FaultStep, NoHeatStep }
import ./reading_step { ReadingStep }
import ./settings_card { SettingsCard }
import ./turn_step { TurnStep }

// `is_stopped` asks for the card, although there are turns still to make.
pub view StepView(
  visit: Visit,
  step: Step,
  is_practice: Bool,
  is_stopped: Bool,
  has_plan: Bool,
  on.enter: Entry,
  on.plan,
  on.cancel,
) {
  job = visit.job

  match step {
    // The key starts a new draft for each radiator and round.
    :read(at) => <ReadingStep
      key={(at, job.round)}
      job={job}
      at={at}
      is_practice={is_practice}
      on.save={on.enter(:reading(value))}
    >
      if visit.pass is not none {
        <div class="aside">
          "Saving a reading ends the pass."
          <button on.click={on.cancel()}>"Back to the pass"</button>
        </div>
      }
      if job.rooms[at].reading() is not none {
        <p><button class="link" on.click={on.cancel()}>"Keep it as it is"</button></p>
      } else if is_practice {
        <div class="aside">
          "This house is simulated. Measure each radiator, or skip the legwork."
          <button on.click={on.enter(:practice_readings)}>"Read them all"</button>
        </div>
      } else {
        <Settling visit={visit}/>
      }
    </ReadingStep>
    :start_heating => <NoHeatStep on.restart={on.enter(:restarted)}/>

    // The key gives each fault buttons of its own, so that if another tab moves the job on, the
    // focus isn't left on one that now enters something else. Double taps are dropped by taps.stet.
    :mend(at, fault) => <FaultStep
      key={(at, fault)}
      job={job}
      at={at}
      fault={fault}
      on.mend={on.enter(:mended(at, fault))}
      on.excuse={on.enter(:excused(at, fault))}
      on.seized={on.enter(:seized(at, job.valve(at).open))}
    />

    // Likewise, the focus doesn't pass from one lockshield's buttons to the next one's.
    :turn(turn) | :open_shut(turn) if not is_stopped => <TurnStep
      key={turn.room}
      job={job}
      turn={turn}
      on.done={on.enter(:turned(turn))}
      on.seized={on.enter(:seized(turn.room, turn.from))}
    >
      if has_plan { <button on.click={on.plan()}>"Plan a pass"</button> }
    </TurnStep>
    else => if card.write(job) is some(sheet) {
      <SettingsCard
        sheet={sheet}
        heading={card_heading(visit, is_practice)}
        on.flush={on.enter(:mended(value, :sludge))}
      />
    }
  }
}

fn card_heading(visit: Visit, is_practice: Bool) -> Text {
  place = if visit.address.is_empty() { "Radiator settings" } else { visit.address }
  if not is_practice and visit.read_at is some(read_at) {
    "{place} · {locale.moment_date(read_at)}"
  } else {
    place
  }
}

view Settling(visit: Visit) {
  var now = Clock.now()

  task follow_clock {
    loop {
      await sleep(1s)
      @now = Clock.now()
    }
  }

  minutes = visit.minutes_to_settle(@now)

  if minutes > 0 {
    <p class="alert warning">
      "Give the pipes {minutes.with_noun("more minute", "more minutes")} to settle before you read them."
    </p>
  } else if visit.adjusted_at is not none {
    <p class="aside">"The pipes have had time to settle. Read them while the boiler is firing."</p>
  } else {
    <p class="aside">
      "Hold the thermometer on each bare pipe, just below its valve, while the boiler is firing."
    </p>
  }
}
