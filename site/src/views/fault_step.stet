// What to do about a suspected fault, or about a house with no heat at all.
import ../fault { Fault, is_brisk }
import ../job { Job }
import ../reading { Reading, degrees }
import ../room { Room }
import ./heading { Heading }

// `excused` keeps the readings, so its words have to rule out whatever the steps may have changed.
data Guide { verb: Text, steps: List<Text>, mended: Text, excused: Text }

fn guide(fault: Fault, room: Room) -> Guide {
  match fault {
    :air => Guide {
      verb: "bleed the radiator",
      steps: [
        "Switch the heating off, and let the radiator cool enough not to scald.",
        "With a cloth underneath, open the bleed screw half a turn. Close it when water runs steadily.",
        "Check the boiler's pressure, top it up if it's low, and switch back on.",
      ],
      mended: "I let the air out",
      excused: "Only water came out",
    }
    :stuck => Guide {
      verb: "free the valve",
      steps: [
        "Check that the thermostatic head is turned right up, and then take it off.",
        "Press the pin underneath with something flat. It should spring back by a few millimetres.",
        "If it doesn't, tap the valve's body and work the pin gently. Never pull the pin out.",
        "Put the head back on, turned right up.",
      ],
      mended: "I freed it, or turned the head up",
      excused: "It was already free and turned up",
    }
    :sludge => Guide {
      verb: "flush the radiator",
      steps: flushing(room),
      mended: "I've flushed it",
      excused: "Leave it for another day",
    }
  }
}

fn flushing(room: Room) -> List<Text> {
  (isolate, restore) = if room.is_seized {
    (
      "Its lockshield is seized, so leave that alone, and drain the system to below this radiator.",
      "refill the system",
    )
  } else {
    (
      "Shut this radiator's two valves, and drain it.",
      "put its lockshield back to {room.radiator.valve.setting()}",
    )
  }

  [
    "Switch the heating off and let it cool. {isolate}",
    "Take it outside, and hose it through until the water runs clear.",
    "Refit it, and {restore}. Bleed it, top up the pressure and inhibitor, and switch back on.",
  ]
}

fn evidence(job: Job, at: Size, fault: Fault) -> Text {
  reading = job.rooms[at].reading()
    else return "This showed before the last adjustment, and hasn't been seen to yet."
  match fault {
    :air if reading.feel == :cold =>
      "It's cold although hot water is passing along the bottom, so it's probably full of air."
    :air => "It's cold at the top. Air rises, and keeps the hot water from getting up there."
    :stuck => "Next to no water is getting through, though the heating is on and its lockshield is open. Its return pipe is at {degrees(reading.back)} °C."
    :sludge => "It's cold at the bottom, yet its return pipe is at {degrees(reading.back)} °C. {inference(reading)}{comparison(job, at)}"
  }
}

// A return that only keeps up with a hot radiator's is often seen in one that's short of water.
fn inference(reading: Reading) -> Str {
  if is_brisk(reading) {
    "So it has water enough, and something is lying in it."
  } else {
    "It may have sludge in it, or only be short of water. If in doubt, leave it, and see whether balancing warms it."
  }
}

fn comparison(job: Job, at: Size) -> Text {
  other = job.hot_match(at) else return ""
  reading = job.rooms[other].reading() else panic("a hot radiator has been read")
  " For comparison, {job.name(other)} is hot all over with its return at {degrees(reading.back)} °C."
}

pub view FaultStep(job: Job, at: Size, fault: Fault, on.mend, on.excuse, on.seized) {
  words = guide(fault, job.rooms[at])

  <Heading over="{fault.label} suspected">"{job.name(at)}: {words.verb}"</Heading>
  <p class="evidence">{evidence(job, at, fault)}</p>
  if job.log.has(:mended(at, fault)) {
    <p class="alert warning">
      "You've mended this once already. If it keeps coming back, look for a leak, a worn valve or dirty water."
    </p>
  }
  <ol class="how">
    for step in words.steps { <li>{step}</li> }
  </ol>
  <div class="row">
    <button class="primary" on.click={on.mend()}>{words.mended}</button>
    <button on.click={on.excuse()}>{words.excused}</button>
  </div>
  <small class="muted">"Balancing waits until this has been seen to."</small>

  // This comes last, so that when it goes, neither answer moves up under the finger.
  if fault == :sludge and not job.rooms[at].is_seized {
    <div class="row">
      <span id="if-seized" class="muted">"Don't force the lockshield."</span>
      <button aria-describedby="if-seized" on.click={on.seized()}>"It won't turn"</button>
    </div>
  }
}

pub view NoHeatStep(on.restart) {
  <Heading over="No heat anywhere">"Check the boiler and the pump"</Heading>
  <p>"Every pipe is under 30 °C, so these readings say nothing about any one radiator."</p>
  <ol class="how">
    <li>"Turn the room thermostat and every thermostatic head right up."</li>
    <li>"Check that the boiler has pressure and is firing, and that the pump is running."</li>
  </ol>
  <div class="row">
    <button class="primary" on.click={on.restart()}>"The heating is on now"</button>
  </div>
}
