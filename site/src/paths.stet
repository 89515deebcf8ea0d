// Which radiators are blocked, which give the pump a clear path, and which turns leave it one.
part of job

// Next to no water gets through a blocked radiator. A turn wipes the readings but clears no
// blockage, so until the next reading, one that was blocked before the turn still is.
pub fn Job.is_blocked(self, at: Size) -> Bool {
  require at < @rooms.size
  spec room = @rooms[at]
  claim if not (@readings().is_empty() and @log.last() is some(:turned(_))) {
    result
      == (room.excused.has(:stuck)
        or (room.radiator.valve.open > 0 and room.finding is :read(reading) and reading.flow < 300))
  }

  shows_a_blockage(@rooms[at]) or (@has_just_turned() and @had_cold_flow(at))
}

// Its valve was found to be free, or this round has its flow pipe cold behind an open lockshield.
fn shows_a_blockage(room: Room) -> Bool {
  room.excused.has(:stuck)
    or (not room.radiator.valve.is_shut()
      and room.finding is :read(reading)
      and reading.flow < warm_pipe)
}

// Whether the last full round had a room's flow pipe cold, although its lockshield was open then.
fn Job.had_cold_flow(self, at: Size) -> Bool {
  round = @history.last() else return false
  was_shut = @valve(at).is_shut()
    or @log[round.log_size..].any(it => it is :turned(turn) and turn.room == at and turn.from == 0)
  not was_shut and round.readings[at].flow < warm_pipe
}

pub fn Job.blockages(self) -> List<Bool> { List.filled_by(@rooms.size, at => @is_blocked(at)) }

// This differs from `blockages` only straight after a turn, when nothing is advised. The advice
// calls it because it reads nothing of the history, which is how `ignores_history` is proved.
pub fn Job.blockages_this_round(self) -> List<Bool> {
  claim if not @readings().is_empty() { result == @blockages() }

  @rooms.map(shows_a_blockage)
}

// A radiator gives the pump a clear path if it isn't blocked, and its lockshield is fully open once
// `turns` have been made.
fn is_clear_path(at: Size, radiators: [Radiator], blockages: [Bool], turns: [Turn]) -> Bool {
  not blockages[at] and ends_fully_open(radiators[at].valve, at, turns)
}

fn ends_fully_open(valve: Valve, at: Size, turns: [Turn]) -> Bool {
  turns.any(it => it.room == at and it.to == valve.travel)
    or (valve.is_fully_open() and turns.all(it => it.room != at))
}

pub fn clear_paths(radiators: [Radiator], blockages: [Bool]) -> List<Size> {
  rooms = List.filled_by(radiators.size, at => Size(at))
  rooms.filter(at => is_clear_path(at, radiators, blockages, []))
}

pub fn Job.has_clear_path(self) -> Bool {
  claim result
    == any at in 0..@rooms.size { @valve(at).open == @valve(at).travel and not @is_blocked(at) }

  not clear_paths(@radiators(), @blockages()).is_empty()
}

// No turn shuts a valve, or closes the last one that's fully open. While a radiator is blocked,
// none is closed unless there's a clear path through another.
pub fn Job.allows(self, turn: Turn) -> Bool {
  claim result
    == (turn.room < @rooms.size
      and turn.from == @valve(turn.room).open
      and turn.to != turn.from
      and 0 < turn.to <= @valve(turn.room).travel
      and if has_full_path(self) {
        any i in 0..@rooms.size { i != turn.room and @valve(i).open == @valve(i).travel }
      }
      and if turn.to < turn.from and any i in 0..@rooms.size { @is_blocked(i) } {
        any i in 0..@rooms.size {
          i != turn.room and @valve(i).open == @valve(i).travel and not @is_blocked(i)
        }
      })

  is_allowed(turn, @radiators(), @blockages())
}

// The same rule, for the planner's model of a house and for a pass, where `earlier` are the turns
// of other valves that are to be made first.
pub fn is_allowed(
  turn: Turn,
  radiators: [Radiator],
  blockages: [Bool],
  earlier: [Turn] = [],
) -> Bool {
  require blockages.size == radiators.size

  valve = (radiators.get(turn.room) else return false).valve
  needs_a_path = turn.to < turn.from and (valve.is_fully_open() or blockages.has(true))
  has_a_path = any at in 0..radiators.size {
    at != turn.room and is_clear_path(at, radiators, blockages, earlier)
  }

  turn.from == valve.open
    and turn.to != turn.from
    and 1 <= turn.to <= valve.travel
    and earlier.all(it => it.room != turn.room)
    and (not needs_a_path or has_a_path)
}

spec fn has_full_path(job: Job) -> Bool {
  any i in 0..job.rooms.size { job.valve(i).open == job.valve(i).travel }
}
