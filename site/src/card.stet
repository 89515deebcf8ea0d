// The card of settings that's left with the house. This file decides what's on it.
import ./advice { Step }
import ./fault { Fault }
import ./job { Job }
import ./reading { Reading, Tenths, degrees, spread, warm_pipe }
import ./room { Room }
import ./valve { Valve }

// How it's worded.
part card_words

// If every drop is above this, in tenths of a degree, the whole house is short of water.
const slow_drop = 200

pub type Verdict = balanced | stalled | unfinished

pub data Row { name: Text, valve: Valve, as_found: Valve, reading: Reading, is_seized: Bool }

// A line under "Still to do".
pub type Task =
  // These are each for one radiator. The line for sludge offers to enter a flush in its `room`.
  | no_air(name: Text, is_cold_all_over: Bool, may_be_silted: Bool)
  | no_water(name: Text)
  | sludge(name: Text, room: Size)
  | cold_bottom(name: Text)
  | seized(name: Text, valve: Valve)

  // These are hints for the whole house.
  | coolest(name: Text, back: Tenths)
  | no_clear_path(excepts_seized: Bool)
  | slow_pump

pub data Card {
  verdict: Verdict,
  rows: List<Row>,
  spread: Int,
  repairs: List<Text>,
  to_do: List<Task>,
}

// There's no card while a radiator is unread, or a fault is still to be seen to.
pub fn write(job: Job) -> Card? {
  claim (result is not none) == advice.is_clear(job)

  // It has every radiator, with its valve as it stands and as it was found, and its reading from
  // this round.
  claim if result is some(card) {
    card.rows.size == job.rooms.size and every at, row in card.rows {
      row.name == job.name(at)
        and row.valve == job.valve(at)
        and row.as_found.open == job.as_found(at)
        and row.as_found.travel == row.valve.travel
        and row.reading == job.rooms[at].reading()
        and row.is_seized == job.rooms[at].is_seized
    }
  }

  claim if result is some(card) {
    card.spread == spread(job.readings())
      and (card.verdict == :balanced)
        == (advice.is_balanced(job.readings()) and every row in card.rows { row.valve.open > 0 })
  }

  // It has one line for each repair, and no others.
  claim if result is some(card) {
    card.repairs.size == job.log.count(work => work is :mended(_, _))
      and (every work in job.log {
        if work is :mended(at, fault) {
          at < job.rooms.size and card.repairs.has("{job.name(at)}: {fault.repair}.")
        }
      })
      and every line in card.repairs {
        any work in job.log {
          work is :mended(at, fault)
            and at < job.rooms.size
            and line == "{job.name(at)}: {fault.repair}."
        }
      }
  }

  // Sludge that was left is still to do, whatever else has been found in that radiator, and its
  // line offers the flush.
  claim if result is some(card) {
    every at, room in job.rooms {
      if room.has_sludge_left() { card.to_do.has(:sludge(room.radiator.name, at)) }
    }
  }

  // So is air or a stuck valve that was looked for and not found.
  claim if result is some(card) {
    every room in job.rooms {
      every fault in room.excused { card.to_do.has(not_found(room, fault)) }
    }
  }

  // So is each lockshield that's marked as seized.
  claim if result is some(card) {
    every room in job.rooms {
      if room.is_seized {
        card.to_do.has(:seized(room.radiator.name, room.radiator.valve))
      }
    }
  }

  // It's never silent about a radiator that's cold at the bottom.
  claim if result is some(card) {
    every at, room in job.rooms {
      if room.reading()?.feel == :cold_bottom {
        card.to_do.has(:cold_bottom(room.radiator.name))
          or card.to_do.has(:sludge(room.radiator.name, at))
          or any fault in room.excused { card.to_do.has(not_found(room, fault)) }
      }
    }
  }

  // It says to open the lockshields just when no unblocked radiator has its own fully open.
  claim if result is some(card) {
    card.to_do.has(:no_clear_path(has_seized(job))) == every at in 0..job.rooms.size {
      job.is_blocked(at) or job.valve(at).open < job.valve(at).travel
    }
  }

  // No fault is listed or flush offered that wasn't left, no lockshield is listed that isn't
  // marked, and no doubt is raised of a radiator that isn't cold at the bottom.
  claim if result is some(card) {
    every task in card.to_do { has_grounds(task, job, card.verdict, card.rows) }
  }

  verdict = try verdict_at(advice.next_step(job))
  rows = List.filled_by(job.rooms.size, at => Row {
    name: job.name(at),
    valve: job.valve(at),
    as_found: Valve { ..job.valve(at), open: job.as_found(at) },
    reading: job.rooms[at].reading() else panic("every radiator has been read"),
    is_seized: job.rooms[at].is_seized,
  })

  Card {
    verdict,
    rows,
    spread: spread(job.readings()),
    repairs: repairs(job),
    to_do: to_do(job, verdict, rows),
  }
}

table verdict_at(step: Step) -> Verdict? {
  :balanced                 => :balanced
  :stalled                  => :stalled
  :turn(_) or :open_shut(_) => :unfinished
  else                      => none
}

fn repairs(job: Job) -> List<Text> {
  job.log.filter_map(work => if work is :mended(at, fault) {
    repair_words(job.name(at), fault)
  } else {
    none
  })
}

// Each radiator's own lines, in the order of the list, and then the hints for the house.
fn to_do(job: Job, verdict: Verdict, rows: [Row]) -> List<Task> {
  claim every room in job.rooms {
    every fault in room.excused { result.has(not_found(room, fault)) }
  }

  claim every at, room in job.rooms {
    if room.has_sludge_left() { result.has(:sludge(room.radiator.name, at)) }
  }

  claim every room in job.rooms {
    if room.excused.is_empty()
        and not room.has_sludge_left()
        and room.reading()?.feel == :cold_bottom {
      result.has(:cold_bottom(room.radiator.name))
    }
  }

  claim every room in job.rooms {
    if room.is_seized { result.has(:seized(room.radiator.name, room.radiator.valve)) }
  }

  claim result.has(:no_clear_path(has_seized(job))) == not job.has_clear_path()
  claim every task in result { has_grounds(task, job, verdict, rows) }

  var tasks = List<Task>()
  for at, room in job.rooms { tasks += tasks_in(room, at) }
  tasks + house_hints(job, verdict, rows)
}

fn tasks_in(room: Room, at: Size) -> List<Task> {
  name = room.radiator.name
  var tasks = room.excused.map(fault => not_found(room, fault))
  if room.has_sludge_left() { tasks.push(:sludge(name, at)) }

  // With no sign of sludge, the readings can't tell it from a shortage of water.
  if tasks.is_empty() and room.reading()?.feel == :cold_bottom { tasks.push(:cold_bottom(name)) }
  if room.is_seized { tasks.push(:seized(name, room.radiator.valve)) }
  tasks
}

// The line for air or a stuck valve that was looked for and not found.
fn not_found(room: Room, fault: Fault) -> Task {
  if fault == :stuck { return :no_water(room.radiator.name) }

  // Silt can't be judged in a radiator that no hot water is reaching.
  is_reached = room.finding is :read(reading) and reading.flow >= warm_pipe
  :no_air(room.radiator.name, room.reading()?.feel == :cold, is_reached)
}

fn house_hints(job: Job, verdict: Verdict, rows: [Row]) -> List<Task> {
  // These leave out a radiator that's seized shut, since its own line says why it's cold.
  open = rows.filter(row => not row.valve.is_shut())
  var hints = List<Task>()
  is_uneven = verdict == :stalled and not advice.is_balanced(job.open_readings())
  if is_uneven and coolest(open) is some(row) { hints.push(:coolest(row.name, row.reading.back)) }
  if not job.has_clear_path() {
    hints.push(:no_clear_path(job.rooms.any(room => room.is_seized)))
  }

  if verdict != :unfinished and open.all(row => row.reading.drop() > slow_drop) {
    hints.push(:slow_pump)
  }

  hints
}

// The radiator with the lowest return pipe. One that's cold all over can have hot pipes, so beside
// that, the lowest may be on a hot radiator, and then none is called the coolest.
fn coolest(rows: [Row]) -> Row? {
  lowest = try rows.min_by(row => row.reading.back)
  if lowest.reading.feel == :hot and rows.any(row => row.reading.feel == :cold) { return none }
  lowest
}

spec fn has_seized(job: Job) -> Bool {
  any room in job.rooms { room.is_seized }
}

// A line under "Still to do" is true of some radiator, or of the house. The coolest radiator and
// the pump are blamed only in a house that's as balanced as it's going to be.
spec fn has_grounds(task: Task, job: Job, verdict: Verdict, rows: [Row]) -> Bool {
  match task {
    :no_air(_, _, _) | :no_water(_) => any room in job.rooms {
      any fault in room.excused { task == not_found(room, fault) }
    }
    :sludge(name, at) =>
      at < job.rooms.size and name == job.name(at) and job.rooms[at].has_sludge_left()
    :cold_bottom(name) => any room in job.rooms {
      name == room.radiator.name and room.reading()?.feel == :cold_bottom
    }
    :seized(name, valve) => any room in job.rooms {
      name == room.radiator.name and valve == room.radiator.valve and room.is_seized
    }

    // The coolest has the lowest return pipe, and isn't hot while another is cold all over.
    :coolest(name, back) => verdict == :stalled and any row in rows {
      name == row.name and back == row.reading.back and row.valve.open > 0 and every other in rows {
        other.valve.open == 0
          or (back <= other.reading.back
            and not (row.reading.feel == :hot and other.reading.feel == :cold))
      }
    }
    :no_clear_path(excepts_seized) => excepts_seized == has_seized(job)
    :slow_pump => verdict != :unfinished and every row in rows {
      row.valve.open == 0 or row.reading.flow - row.reading.back > 200
    }
  }
}
