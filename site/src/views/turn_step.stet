// The advice to turn one valve.
import ../job { Job, Turn, clear_paths }
import ../overview { Shift }
import ../valve { Valve, turns }
import ./gauges { Dial, Notches, ShareBar }
import ./heading { Heading }

// `children` are any buttons besides the two for how it went.
pub view TurnStep(job: Job, turn: Turn, on.done, on.seized, children: view()) {
  <HowToTurn job={job} turn={turn} over="Turn one valve"/>
  if not job.valve(turn.room).is_shut() {
    <Forecast job={job} shifts={overview.forecast(job, turn)}/>
  }
  <div class="row">
    <button class="primary" on.click={on.done()}>"I've turned it"</button>
    <button on.click={on.seized()}>"It won't turn"</button>
    children()
  </div>
  <small class="muted">
    "One turn changes the flow everywhere, so every radiator is then read again."
  </small>
}

// This shows nothing that comes from a reading, so it's true at any point in a pass.
pub view HowToTurn(job: Job, turn: Turn, over: Str) {
  valve = job.valve(turn.room)
  is_closing = turn.is_closing()

  <Heading over={over}>
    "{job.name(turn.room)}: {if is_closing { "close" } else { "open" }} the lockshield by {turns((turn.to - turn.from).abs())}"
  </Heading>
  <div class="turn">
    <Dial key={turn} quarters={turn.from - turn.to}/>
    <div class="stack">
      <p class="way">
        <b>
          if is_closing { "Clockwise" } else { "Anticlockwise" }
        </b>
        ", from {valve.setting()} "
        <span>"to {Valve { ..valve, open: turn.to }.setting()}."</span>
      </p>
      <Notches valve={valve} goal={turn.to}/>
      <small class="muted ends"><span>"shut"</span> <span>{turns(valve.travel)}</span></small>
    </div>
  </div>
  if valve.is_shut() {
    <p>"This lockshield is shut, so its radiator gets no water to balance."</p>
  } else if what_it_frees(job, turn) is some(reason) {
    <p class="reason">{reason}</p>
  }
}

// A turn that makes a new path for the pump may let another valve be closed.
fn what_it_frees(job: Job, turn: Turn) -> Text? {
  if turn.to != job.valve(turn.room).travel or job.is_blocked(turn.room) { return none }
  blockages = job.blockages()
  paths = clear_paths(job.radiators(), blockages)
  if paths is [last] {
    if job.rooms[last].is_seized { return none }
    among = if blockages.has(true) { " on a radiator that isn't blocked" } else { "" }
    return "{job.name(last)} has the only lockshield that's fully open{among}, which keeps a clear path for the pump. After this turn, it can be closed if need be."
  }

  if not paths.is_empty() { return none }
  "{job.name(try blockages.find(true))} is blocked, so the pump has no clear path. This turn makes one, so that other lockshields can be closed if need be."
}

pub view Forecast(job: Job, shifts: List<Shift>) {
  <div class="forecast">
    <h2>"Water, against a fair share of 100%"</h2>
    for shift in shifts {
      <div class="shift">
        <b>{job.name(shift.at)}</b>
        <span>"{shift.now}% now, about {shift.expected}% after"</span>
        <ShareBar percent={shift.now}/>
      </div>
    }
  </div>
}
