// Decides what the fitter is asked to do next. The planner may propose any turn, and the checks
// here decide whether it's shown.
import ./fault { Fault }
import ./job { Job, Turn, is_allowed }
import ./model
import ./pass
import ./planner
import ./reading { Reading, spread }
import ./room { Room }

// In a balanced house the drops are within 5 °C of each other.
pub const balanced_spread = 50

// So that a cool radiator can't pass by having a small drop, the return pipes are within 10 °C.
pub const balanced_returns = 100

pub type Step =
  | read(room: Size)
  | start_heating
  | mend(room: Size, fault: Fault)
  | open_shut(Turn)
  | turn(Turn)
  | balanced
  | stalled

pub fn next_step(job: Job) -> Step {
  // The job accepts whatever is asked for, so following the advice never leads to a dead end.
  claim if result is :read(at) { at < job.rooms.size and job.rooms[at].finding is :unread }
  claim if result is :mend(at, fault) { at < job.rooms.size and job.suspicion(at) == fault }
  claim if result is :turn(turn) | :open_shut(turn) { job.may_balance() and job.allows(turn) }

  // Nobody is asked to force a lockshield.
  claim if result is :turn(turn) | :open_shut(turn) { not job.rooms[turn.room].is_seized }

  // Nobody is sent to the boiler until every pipe has been read, and none is warm.
  claim if result is :start_heating {
    every room in job.rooms { room.finding is :read(reading) and reading.flow < 300 }
  }

  // No turn is advised, and no job ends, on an old reading or with a fault still to see to.
  claim (result is :turn(_) | :open_shut(_) | :balanced | :stalled) == is_clear(job)

  // Nor while an open radiator has a cold flow pipe, until its valve has been looked at. That's so
  // however it feels, and whatever else has been looked for there.
  claim if result is :turn(_) | :open_shut(_) | :balanced | :stalled {
    every room in job.rooms {
      if room.radiator.valve.open > 0 and room.finding is :read(reading) and reading.flow < 300 {
        room.excused.has(:stuck)
      }
    }
  }

  // A valve is closed a little at a time, and never on the coldest radiator that's open.
  claim if result is :turn(turn) { 2 * turn.to >= job.valve(turn.room).open }
  claim if result is :turn(turn) and turn.to < turn.from {
    any reading in job.open_readings() { reading.back < job.readings()[turn.room].back }
  }

  claim if result is :open_shut(turn) { job.valve(turn.room).is_shut() }

  // Nobody is told to give up, or to close a valve, while a radiator that gets no water has a
  // lockshield that could be opened further.
  claim if result is :stalled or (result is :turn(turn) and turn.to < turn.from) {
    every room in job.rooms {
      room.radiator.valve.open == room.radiator.valve.travel
        or room.is_seized
        or (room.finding is :read(reading) and reading.feel != :cold and reading.flow >= 300)
    }
  }

  claim (result is :balanced)
    == (is_clear(job)
      and is_balanced(job.readings())
      and every room in job.rooms { room.radiator.valve.open > 0 })

  // No balance is upset for the sake of a radiator that's seized shut.
  claim if result is :turn(_) { not is_balanced(job.open_readings()) }

  // A fault from an earlier round comes first. Otherwise the round is finished, to find them all.
  if not job.rooms.any(room => room.finding is :owed(_)) {
    if job.rooms.find_where(room => room.finding is :unread) is some(at) { return :read(at) }
    if not job.has_heat() { return :start_heating }
  }

  for at in 0..job.rooms.size {
    if job.suspicion(at) is some(fault) { return :mend(at, fault) }
  }

  if job.rooms.find_where(room => room.radiator.valve.is_shut() and not room.is_seized)
      is some(room) {
    return :open_shut(Turn { room, from: 0, to: job.valve(room).travel })
  }

  // The model can't tell a blockage from a lockshield that's too tight, but opening it can.
  if job.rooms.find_where(is_choked) is some(room) {
    return :turn(Turn { room, from: job.valve(room).open, to: job.valve(room).travel })
  }

  if is_balanced(job.open_readings()) {
    return if job.rooms.any(room => room.radiator.valve.is_shut()) { :stalled } else { :balanced }
  }

  fitted = model.fit(job.radiators(), job.readings(), seized: job.seized())
  if planner.proposals(fitted).first_where(it => is_wise(job, it)) is some(turn) {
    return :turn(turn)
  }

  ways_round = planner.ways_round(fitted, job.blockages_this_round())
  :turn(ways_round.first_where(it => is_wise(job, it)) else return :stalled)
}

// Several turns to make in place of the one that's advised, if two or more are worth making.
pub fn plan_pass(job: Job) -> List<Turn>? {
  // It's planned only from a full round with no fault waiting, and beside an advised turn.
  claim if result is some(turns) {
    turns.size >= 2 and is_clear(job) and next_step(job) is :turn(_)
  }

  // A lockshield that's shut, or whose radiator gets no water, is opened first if it will turn.
  claim if result is not none {
    every room in job.rooms {
      room.radiator.valve.open == room.radiator.valve.travel
        or room.is_seized
        or (room.radiator.valve.open > 0
          and room.finding is :read(reading)
          and reading.feel != :cold
          and reading.flow >= 300)
    }
  }

  // No seized lockshield is in it.
  claim if result is some(turns) {
    every turn in turns {
      turn.room < job.rooms.size and not job.rooms[turn.room].is_seized
    }
  }

  // No valve is in it twice. Openings come before closings, each in the order of the list.
  claim if result is some(turns) {
    every later in 0..turns.size {
      every earlier in 0..later {
        (a, b) = (turns[earlier], turns[later])
        a.room != b.room
          and if (a.to < a.from) == (b.to < b.from) { a.room < b.room } else { b.to < b.from }
      }
    }
  }

  // A valve is closed a little at a time, and never on the coldest radiator, or one with no water.
  claim if result is some(turns) {
    every turn in turns {
      turn.room < job.rooms.size
        and 2 * turn.to >= turn.from
        and if turn.to < turn.from {
          own = job.readings()[turn.room]
          own.is_fed() and any reading in job.open_readings() { reading.back < own.back }
        }
    }
  }

  claim if result is some(turns) { pass.are_allowed(turns, job.radiators(), job.blockages()) }

  if next_step(job) is not :turn(_) or job.rooms.any(is_choked) { return none }
  fitted = model.fit(job.radiators(), job.readings(), seized: job.seized())
  turns = planner.pass(fitted, job.blockages_this_round(), it => suits_a_pass(job, it))
  is_sound = turns.all(it => suits_a_pass(job, it))
    and turns == turns.sorted_by(it => (it.is_closing(), it.room))
    and pass.are_allowed(turns, job.radiators(), job.blockages_this_round())
  if not is_sound or turns.size < 2 { return none }
  proof pass.has_each_valve_once(turns, job.radiators(), job.blockages_this_round())
  turns
}

// The advice owes nothing to the readings of earlier rounds.
pub proof fn ignores_history(job: Job, other: Job) {
  require identical(job.rooms, other.rooms) and identical(job.log, other.log)
  claim next_step(job) == next_step(other)
  claim plan_pass(job) == plan_pass(other)
}

// What there is to do in a room that the fitter goes to out of turn.
pub fn step_in(job: Job, at: Size) -> Step {
  if job.rooms[at].finding is :owed(fault) { :mend(at, fault) } else { :read(at) }
}

// The heating is on, every radiator has a reading from this round, and no fault is waiting.
pub spec fn is_clear(job: Job) -> Bool {
  job.has_heat() and every at in 0..job.rooms.size {
    job.rooms[at].finding is :read(_) and job.suspicion(at) is none
  }
}

pub fn is_balanced(readings: [Reading]) -> Bool {
  claim result == every a in readings {
    a.feel != :cold and a.flow >= 300 and every b in readings {
      (a.flow - a.back) - (b.flow - b.back) <= 50 and a.back - b.back <= 100
    }
  }

  spread(readings) <= balanced_spread
    and readings.all(a => a.is_fed() and readings.all(b => a.back - b.back <= balanced_returns))
}

fn is_choked(room: Room) -> Bool {
  room.finding is :read(reading)
    and not reading.is_fed()
    and not room.radiator.valve.is_fully_open()
    and not room.is_seized
}

fn is_wise(job: Job, turn: Turn) -> Bool {
  is_allowed(turn, job.radiators(), job.blockages_this_round()) and is_advisable(job, turn)
}

// What's asked of a turn that the page suggests, and not of the fitter's own.
fn is_advisable(job: Job, turn: Turn) -> Bool {
  not job.rooms[turn.room].is_seized and not has_been_made_twice(job, turn) and is_gentle(job, turn)
}

// A quarter turn can be too coarse, and the advice mustn't go to and fro for ever. A turn is
// offered a second time in case the first was entered by mistake.
fn has_been_made_twice(job: Job, turn: Turn) -> Bool {
  job.log.count(work => work == :turned(turn)) >= 2
}

// It opens a valve, or closes at most half of what's open on a radiator that isn't the coldest.
fn is_gentle(job: Job, turn: Turn) -> Bool {
  if turn.to > turn.from { return true }
  own = job.readings()[turn.room]
  2 * turn.to >= turn.from and job.open_readings().any(other => other.back < own.back)
}

// A radiator with no water would only have its lockshield opened again after the next round.
fn suits_a_pass(job: Job, turn: Turn) -> Bool {
  reading = job.rooms.get(turn.room)?.reading() else return false
  is_advisable(job, turn) and (reading.is_fed() or not turn.is_closing())
}
