// The advice to turn one valve.
import ../job { Job, Turn }
import ../overview
import ../valve { Valve, turns }
import ./gauges { Dial, Notches, ShareBar }
import ./heading { Heading }

pub view TurnStep(job: Job, turn: Turn, on.done) {
  valve = job.valve(turn.room)
  is_closing = turn.to < turn.from

  <Heading over="Turn one valve">
    "{job.name(turn.room)}: {if is_closing { "close" } else { "open" }} the lockshield by {turns((turn.to - turn.from).abs())}"
  </Heading>
  <div class="turn">
    <Dial key={turn} quarters={turn.from - turn.to}/>
    <div class="stack">
      <p class="way">
        <b>
          if is_closing { "Clockwise" } else { "Anticlockwise" }
        </b>
        ", from {valve.setting()} "
        <span>"to {Valve { ..valve, open: turn.to }.setting()}."</span>
      </p>
      <Notches valve={valve} goal={turn.to}/>
      <small class="muted ends"><span>"shut"</span> <span>{turns(valve.travel)}</span></small>
    </div>
  </div>
  if valve.is_shut() {
    <p>"This lockshield is shut, so its radiator gets no water to balance."</p>
  } else {
    if turn.to == valve.travel and last_fully_open(job) is some(last) {
      <p class="reason">
        "{job.name(last)} has the only lockshield that's fully open, which keeps a clear path for the pump. After this turn, it can be closed if need be."
      </p>
    }
    <Forecast job={job} turn={turn}/>
  }
  <div class="row">
    <button class="primary" on.click={on.done()}>"I've turned it"</button>
  </div>
  <small class="muted">
    "One turn changes the flow everywhere, so every radiator is then read again."
  </small>
}

fn last_fully_open(job: Job) -> Size? {
  valves = job.radiators().map(radiator => radiator.valve)
  if valves.count(valve => valve.is_fully_open()) > 1 { return none }
  valves.find_where(valve => valve.is_fully_open())
}

view Forecast(job: Job, turn: Turn) {
  <div class="forecast">
    <h2>"Water, against a fair share of 100%"</h2>
    for shift in overview.forecast(job, turn) {
      <div class="shift">
        <b>{job.name(shift.at)}</b>
        <span>"{shift.now}% now, about {shift.expected}% after"</span>
        <ShareBar percent={shift.now}/>
      </div>
    }
  </div>
}
