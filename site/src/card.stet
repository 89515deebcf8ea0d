// The card of settings that's left with the house.
import ./advice { Step }
import ./fault { Fault }
import ./job { Job }
import ./reading { Reading, degrees, spread, warm_pipe }
import ./room { Room }
import ./valve { Valve }

// If every drop is above this, in tenths of a degree, the whole house is short of water.
const slow_drop = 200

pub table Verdict | title: Str {
  balanced        | "The house is balanced"
  stalled         | "No further turn is likely to help"
  unfinished      | "Balancing isn't finished"
}

pub data Row { name: Text, valve: Valve, as_found: Valve, reading: Reading, is_seized: Bool }

// A line under "Still to do". If it's for sludge that was left, `to_flush` is the radiator.
pub data Task { words: Text, to_flush: Size? = none }

pub data Card {
  verdict: Verdict,
  rows: List<Row>,
  spread: Int,
  repairs: List<Text>,
  to_do: List<Task>,
}

// There's no card while a radiator is unread, or a fault is still to be seen to.
pub fn write(job: Job) -> Card? {
  claim (result is not none) == advice.is_clear(job)

  // It has every radiator, with its valve as it stands and as it was found, and its reading from
  // this round.
  claim if result is some(card) {
    card.rows.size == job.rooms.size and every at, row in card.rows {
      row.name == job.name(at)
        and row.valve == job.valve(at)
        and row.as_found.open == job.as_found(at)
        and row.as_found.travel == row.valve.travel
        and row.reading == job.rooms[at].reading()
        and row.is_seized == job.rooms[at].is_seized
    }
  }

  claim if result is some(card) {
    card.spread == spread(job.readings())
      and (card.verdict == :balanced)
        == (advice.is_balanced(job.readings()) and every row in card.rows { row.valve.open > 0 })
  }

  // It has one line for each repair, and no others.
  claim if result is some(card) {
    card.repairs.size == job.log.count(work => work is :mended(_, _))
      and (every work in job.log {
        if work is :mended(at, fault) {
          at < job.rooms.size and card.repairs.has("{job.name(at)}: {fault.repair}.")
        }
      })
      and every line in card.repairs {
        any work in job.log {
          work is :mended(at, fault)
            and at < job.rooms.size
            and line == "{job.name(at)}: {fault.repair}."
        }
      }
  }

  // Sludge that was left is still to do, whatever else has been found in that radiator, and its
  // line offers the flush.
  claim if result is some(card) {
    every at, room in job.rooms {
      if room.has_sludge_left() { card.to_do.has(sludge_note(room, at)) }
    }
  }

  // So is air or a stuck valve that was looked for and not found.
  claim if result is some(card) {
    every room in job.rooms {
      every fault in room.excused { card.to_do.has(look_note(room, fault)) }
    }
  }

  // So is each lockshield that's marked as seized.
  claim if result is some(card) {
    every room in job.rooms {
      if room.is_seized { card.to_do.has(seized_note(room)) }
    }
  }

  // It's never silent about a radiator that's cold at the bottom.
  claim if result is some(card) {
    every at, room in job.rooms {
      if room.reading()?.feel == :cold_bottom {
        card.to_do.has(note(room, unexplained))
          or card.to_do.has(sludge_note(room, at))
          or any fault in room.excused { card.to_do.has(look_note(room, fault)) }
      }
    }
  }

  // It says to open the lockshields just when no unblocked radiator has its own fully open.
  claim if result is some(card) {
    card.to_do.has(throttled_note(job)) == every at in 0..job.rooms.size {
      job.is_blocked(at) or job.valve(at).open < job.valve(at).travel
    }
  }

  // No fault is listed or flush offered that wasn't left, no lockshield is listed that isn't
  // marked, and no doubt is raised of a radiator that isn't cold at the bottom.
  claim if result is some(card) {
    every line in card.to_do { has_grounds(line, job, card.verdict, card.rows) }
  }

  verdict = try verdict_at(advice.next_step(job))
  rows = List.filled_by(job.rooms.size, at => Row {
    name: job.name(at),
    valve: job.valve(at),
    as_found: Valve { ..job.valve(at), open: job.as_found(at) },
    reading: job.rooms[at].reading() else panic("every radiator has been read"),
    is_seized: job.rooms[at].is_seized,
  })

  Card {
    verdict,
    rows,
    spread: spread(job.readings()),
    repairs: repairs(job),
    to_do: to_do(job, verdict, rows),
  }
}

table verdict_at(step: Step) -> Verdict? {
  :balanced                 => :balanced
  :stalled                  => :stalled
  :turn(_) or :open_shut(_) => :unfinished
  else                      => none
}

const no_water =
  "still gets next to no water, though its valve is free. Look for an airlock or a blockage."

const left_sludge = "suspected of sludge. Flush it, and check the balance afterwards."

const unexplained = "cold at the bottom. It may be short of water, or have sludge in it."

const slow_pump =
  "Every radiator drops by over 20 °C. Try a higher pump speed, and read them again."

fn coolest(row: Row) -> Text {
  claim result.has(':')

  "{row.name}: the coolest radiator, with its return at {degrees(row.reading.back)} °C. If the room is still cold, check its pipes for a restriction."
}

fn repairs(job: Job) -> List<Text> {
  job.log.filter_map(work => if work is :mended(at, fault) {
    "{job.name(at)}: {fault.repair}."
  } else {
    none
  })
}

fn note(room: Room, words: Str) -> Task {
  claim result.to_flush is none and result.words.has(':')

  Task { words: "{room.radiator.name}: {words}" }
}

// The line for air or a stuck valve that was looked for and not found.
fn look_note(room: Room, fault: Fault) -> Task {
  if fault == :stuck { return note(room, no_water) }
  place = if room.reading()?.feel == :cold { "all over" } else { "at the top" }

  // Silt can't be judged in a radiator that no hot water is reaching.
  is_reached = room.finding is :read(reading) and reading.flow >= warm_pipe
  silt = if is_reached { " It may be silted up." } else { "" }
  note(room, "still cold {place}, though no air came out.{silt}")
}

fn sludge_note(room: Room, at: Size) -> Task {
  claim result.to_flush == at

  Task { ..note(room, left_sludge), to_flush: at }
}

fn seized_note(room: Room) -> Task {
  valve = room.radiator.valve
  state = if valve.is_shut() { "seized shut" } else { "seized, {valve.setting()}" }
  note(room, "lockshield {state}. Free or replace the lockshield, and don't force it.")
}

fn throttled_note(job: Job) -> Task {
  // So no radiator's name can make its own line pass for this one.
  claim not result.words.has(':') and result.words != slow_pump

  exception = if job.rooms.any(room => room.is_seized) { ", except any that's seized" } else { "" }
  Task {
    words: "No unblocked radiator has its lockshield fully open. If the house is cool, open the lockshields further{exception}.",
  }
}

fn to_do_in(room: Room, at: Size) -> List<Task> {
  var notes = room.excused.map(fault => look_note(room, fault))
  if room.has_sludge_left() { notes.push(sludge_note(room, at)) }

  // With no sign of sludge, the readings can't tell it from a shortage of water.
  if notes.is_empty() and room.reading()?.feel == :cold_bottom {
    notes.push(note(room, unexplained))
  }

  if room.is_seized { notes.push(seized_note(room)) }
  notes
}

fn to_do(job: Job, verdict: Verdict, rows: [Row]) -> List<Task> {
  claim every room in job.rooms {
    every fault in room.excused { result.has(look_note(room, fault)) }
  }

  claim every at, room in job.rooms {
    if room.has_sludge_left() { result.has(sludge_note(room, at)) }
  }

  claim every room in job.rooms {
    if room.excused.is_empty()
        and not room.has_sludge_left()
        and room.reading()?.feel == :cold_bottom {
      result.has(note(room, unexplained))
    }
  }

  claim every room in job.rooms {
    if room.is_seized { result.has(seized_note(room)) }
  }

  claim result.has(throttled_note(job))
    == every at in 0..job.rooms.size { job.is_blocked(at) or not job.valve(at).is_fully_open() }
  claim every line in result { has_grounds(line, job, verdict, rows) }

  var notes = List<Task>()
  for at, room in job.rooms {
    invariant every line in notes { line.words.has(':') }

    notes += to_do_in(room, at)
  }

  // The hints leave out a radiator that's seized shut, since its own line says why it's cold.
  open = rows.filter(row => not row.valve.is_shut())
  is_uneven = verdict == :stalled and not advice.is_balanced(job.open_readings())
  if is_uneven and open.min_by(row => row.reading.back) is some(coldest) {
    // One that's cold all over can have hot pipes, and has a line of its own.
    is_misleading = coldest.reading.feel == :hot and open.any(row => row.reading.feel == :cold)
    if not is_misleading { notes.push(Task { words: coolest(coldest) }) }
  }

  if not job.has_clear_path() { notes.push(throttled_note(job)) }

  if verdict != :unfinished and open.all(row => row.reading.drop() > slow_drop) {
    notes.push(Task { words: slow_pump })
  }

  notes
}

// A line under "Still to do" is true of some radiator, is the one about a clear path, or is one of
// the two hints for a house that's as balanced as it's going to be.
spec fn has_grounds(line: Task, job: Job, verdict: Verdict, rows: [Row]) -> Bool {
  is_due = any at, room in job.rooms {
    (any fault in room.excused { line == look_note(room, fault) })
      or (room.has_sludge_left() and line == sludge_note(room, at))
      or (room.reading()?.feel == :cold_bottom and line == note(room, unexplained))
      or (room.is_seized and line == seized_note(room))
  }

  // The coolest has the lowest return pipe, and isn't hot while another is cold all over.
  is_coolest = any row in rows {
    line == Task { words: coolest(row) } and row.valve.open > 0 and every other in rows {
      other.valve.open == 0
        or (row.reading.back <= other.reading.back
          and not (row.reading.feel == :hot and other.reading.feel == :cold))
    }
  }

  is_slow = line == Task { words: slow_pump } and every row in rows {
    row.valve.open == 0 or row.reading.flow - row.reading.back > 200
  }

  is_due
    or line == throttled_note(job)
    or (verdict == :stalled and is_coolest)
    or (verdict != :unfinished and is_slow)
}

pub fn Card.summary(self) -> Text {
  "The temperature drops differ by up to {degrees(@spread)} °C."
}

pub fn Card.to_do_words(self) -> List<Text> { @to_do.map(task => task.words) }

pub fn Card.how_to_reset(self) -> Str {
  if @rows.any(row => row.is_seized) {
    "To restore a setting on a lockshield that isn't seized, shut it clockwise, and then open it by the turns shown."
  } else {
    "To restore a setting, shut the lockshield clockwise, and then open it by the turns shown."
  }
}

// The card as plain text, for a message or a job sheet.
pub fn Card.text(self, heading: Str) -> Text {
  var lines: List<Text> = [heading, "{@verdict.title}. {@summary()}", ""]
  for row in @rows {
    lines.push("{row.name}: {row.valve.setting()} (drop {degrees(row.reading.drop())} °C)")
  }

  if not @repairs.is_empty() { lines += ["", "Repairs"] + @repairs }
  if not @to_do.is_empty() { lines += ["", "Still to do"] + @to_do_words() }
  lines += ["", @how_to_reset()]
  lines.join("\n")
}
