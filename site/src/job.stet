// A job: the state of each radiator in a house, and the log of what has been done to them. Every
// change to a valve or a reading goes through the methods here, so the claims in this file hold
// whatever the page does. visit.stet wraps a job with its address, its times and any pass.
import json { Json }
import ./fault { Fault, diagnose, keeps_up_with }
import ./old_versions { JobV1 }
import ./radiator { Radiator }
import ./reading { Reading, warm_pipe }
import ./room { Room }
import ./signs { shows_air, shows_sludge, shows_stuck }
import ./valve { Quarters, Valve }

// What's blocked, and which turns are allowed.
part paths

pub data Turn { room: Size, from: Quarters, to: Quarters }

pub type Work =
  | turned(Turn)
  | mended(room: Size, fault: Fault)
  | excused(room: Size, fault: Fault)
  | restarted

// A full set of readings, and how much of the log had been done when they were taken.
pub data Round { readings: List<Reading>, log_size: Size }

pub type Refusal =
  | too_few_radiators
  | all_shut
  | out_of_date
  | no_such_fault
  | not_allowed

  // A room's fault has to be seen to before it's read again.
  | fault_first

  // No valve is turned until a full round, with the heating on, has left no fault waiting.
  | not_ready_to_balance

pub type Job {
  pub readonly rooms: List<Room>,
  pub readonly log: List<Work> = [],

  // This goes up at each adjustment, so that a reading that was begun before one can be told.
  pub readonly round: Int = 1,

  // The full sets of readings from earlier rounds. They're shown as history, and never advised on.
  // Straight after a turn, the last of them also says which radiators are blocked.
  pub readonly history: List<Round> = [],
}
  claim @rooms.size >= 2

  // The water always has a way round.
  claim any room in @rooms { not room.radiator.valve.is_shut() }

  // The record fits the rooms. A saved job is checked for this too, as it's opened.
  // allow(slow-guard): a house has tens of radiators, and a job has tens of lines in its log.
  claim every work in @log { work.fits(@rooms.map(room => room.radiator)) }
  claim is_in_order(@history, @rooms.size, @log.size)

  // Whatever else is done, only a new reading or a flush takes sludge that was left off the card.
  // Only leaving it puts it there.
  claim every method except [record, mend] { keeps_sludge(old self, self) }
  claim every method except [record, excuse] { keeps_sludge(self, old self) }

  // Only a turn moves a valve, and only the fitter's word passes over a fault.
  claim every method except [turn] { keeps_rooms(old self, self) }
  claim every method except [record, excuse] { excuses_nothing(old self, self) }
  claim every method except [record, mend, excuse] { keeps_suspicions(old self, self) }

  // A mark of seized comes only from the fitter's word, and lasts until that valve is turned.
  claim every method except [seize, turn] { keeps_marks(old self, self) }

  // The log only grows, a line at a time. A new round begins just when that line is an adjustment.
  claim every method {
    @log == old @log or @log.last() is some(work) and @log == old @log + [work]
  }
  claim every method {
    if @log != old @log and @log.last() is not some(:excused(_, _)) {
      @round == old @round + 1 and @readings().is_empty()
    } else {
      @round == old @round
    }
  }

  // However a valve is turned, the job still knows how it was found.
  claim every pub method {
    @rooms.size == old @rooms.size
      and every at in 0..@rooms.size { @as_found(at) == old @as_found(at) }
  }

  // No reading comes back from the history, or from anywhere else.
  claim every method except [record] {
    every at, room in @rooms {
      room.finding is not :read(_) or room.finding == old @rooms[at].finding
    }
  }

pub Job is Json {
  version = 2
  fn upgrade(take old: JobV1) -> Job {
    Job { rooms: old.upgraded_rooms(), log: old.log, round: old.round, history: old.history }
  }
}

pub fn Job.new(radiators: [Radiator], first_round: Int = 1) -> Job {
  claim succeeds == (radiators.size >= 2 and any radiator in radiators { radiator.valve.open > 0 })
  claim if succeeds { result.rooms == radiators.map(radiator => Room { radiator }) }

  claim if succeeds {
    result.round == first_round and result.log.is_empty() and result.history.is_empty()
  }

  claim if succeeds {
    every at, radiator in radiators { result.as_found(at) == radiator.valve.open }
  }

  if radiators.size < 2 { fail Refusal.too_few_radiators }
  if radiators.all(radiator => radiator.valve.is_shut()) { fail Refusal.all_shut }
  Job { rooms: radiators.map(radiator => Room { radiator }), round: first_round }
}

pub fn Turn.is_closing(self) -> Bool { @to < @from }

pub fn Work.fits(self, radiators: [Radiator]) -> Bool {
  match self {
    :turned(turn) =>
      turn.room < radiators.size and max(turn.from, turn.to) <= radiators[turn.room].valve.travel
    :mended(room, _) | :excused(room, _) => room < radiators.size
    :restarted => true
  }
}

// Each round has a reading for every room, and they follow one another through the log.
pub fn is_in_order(history: [Round], rooms: Size, log_size: Size) -> Bool {
  claim result == every at, round in history {
    round.readings.size == rooms
      and round.log_size <= log_size
      and (at == 0 or history[at - 1].log_size <= round.log_size)
  }

  for at, round in history {
    if round.readings.size != rooms or round.log_size > log_size { return false }
    if at > 0 and history[at - 1].log_size > round.log_size { return false }
  }

  true
}

pub fn Job.valve(self, at: Size) -> Valve {
  require at < @rooms.size

  @rooms[at].radiator.valve
}

// A valve's setting when the job began.
pub fn Job.as_found(self, at: Size) -> Quarters {
  require at < @rooms.size

  if @log.first_where(work => work is :turned(turn) and turn.room == at) is some(:turned(first)) {
    first.from
  } else {
    @valve(at).open
  }
}

pub fn Job.name(self, at: Size) -> Str {
  require at < @rooms.size

  @rooms[at].radiator.name
}

pub fn Job.radiators(self) -> List<Radiator> { @rooms.map(room => room.radiator) }

// The rooms whose lockshields are marked as seized.
pub fn Job.seized(self) -> List<Size> {
  List.filled_by(@rooms.size, at => Size(at)).filter(at => @rooms[at].is_seized)
}

pub fn Job.is_all_read(self) -> Bool { @rooms.all(room => room.finding is :read(_)) }

pub fn Job.is_all_unread(self) -> Bool {
  claim result == @readings().is_empty()

  @rooms.all(room => room.finding is not :read(_))
}

// The readings that have been taken since the last adjustment, in the order of the rooms.
pub fn Job.readings(self) -> List<Reading> {
  claim result.size == @rooms.count(room => room.finding is :read(_))
  claim every reading in result {
    any room in @rooms { room.finding == :read(reading) }
  }

  claim every room in @rooms {
    if room.finding is :read(reading) { result.has(reading) }
  }

  claim if result.size == @rooms.size {
    every at, room in @rooms { room.finding == :read(result[at]) }
  }

  @rooms.filter_map(room => room.reading())
}

// The same, without those of the radiators whose lockshields are shut.
pub fn Job.open_readings(self) -> List<Reading> {
  claim every reading in result {
    any room in @rooms {
      room.radiator.valve.open > 0 and room.finding == :read(reading)
    }
  }

  claim every room in @rooms {
    if room.radiator.valve.open > 0 and room.finding is :read(reading) { result.has(reading) }
  }

  @rooms.filter_map(room => if room.radiator.valve.is_shut() { none } else { room.reading() })
}

// Until one pipe is warm, a cold radiator may only mean that the boiler is off.
pub fn Job.has_heat(self) -> Bool {
  claim result == is_heating_on(self)

  @rooms.any(room => room.finding is :read(reading) and reading.flow >= warm_pipe)
}

// The fault that has still to be dealt with in a room.
pub fn Job.suspicion(self, at: Size) -> Fault? {
  require at < @rooms.size
  spec room = @rooms[at]
  spec should_be_hot = room.radiator.valve.open > 0 and is_heating_on(self)
  claim if room.finding is :unread { result is none }
  claim if room.finding is :owed(fault) { result == fault }

  // A reading brings up air or a stuck valve just when it shows the sign, unless the fitter has
  // looked for that very fault there. If both show, air comes first.
  claim if room.finding is :read(reading) {
    (result == :air) == (shows_air(reading) and not room.excused.has(:air))
      and (result == :stuck)
        == (shows_stuck(reading)
          and should_be_hot
          and not room.excused.has(:stuck)
          and result != :air)
  }

  // Whatever the signs are taken to mean, no radiator is left without heat and without a look.
  claim if room.finding is :read(reading) and reading.feel == :cold_top {
    result == :air or room.excused.has(:air)
  }

  claim if room.finding is :read(reading)
      and (reading.feel == :cold or reading.flow < 300)
      and should_be_hot {
    result is some(:air | :stuck) or room.excused.has(:air) or room.excused.has(:stuck)
  }

  // A reading brings up sludge just when it shows a sign of it, unless that has already been left.
  claim if room.finding is :read(reading) {
    (result == :sludge) == (shows_sludge(reading, @readings()) and not room.has_sludge_left())
  }

  @rooms[at].suspicion(@readings(), @has_heat())
}

// The first room that's hot all over on about as little water as this one has.
pub fn Job.hot_match(self, at: Size) -> Size? {
  reading = try @rooms[at].reading()
  @rooms.find_where(room => room.finding is :read(other) and keeps_up_with(reading, other))
}

pub fn Job.has_suspicion(self) -> Bool {
  claim result == any at in 0..@rooms.size { @suspicion(at) is not none }

  readings = @readings()
  has_heat = @has_heat()
  @rooms.any(room => room.suspicion(readings, has_heat) is not none)
}

// Takes a reading that was begun in `round`. A second one in the same round corrects the first.
pub fn Job.record(edit self, at: Size, reading: Reading, round: Int) {
  require at < @rooms.size
  claim succeeds == (round == old @round and old @rooms[at].finding is not :owed(_))
  claim if fails { identical(self, old self) } else { @rooms[at].finding == :read(reading) }
  claim @rooms.size == old @rooms.size and @round == old @round and @log == old @log
  claim every i in 0..@rooms.size { i == at or @rooms[i] == old @rooms[i] }
  claim @rooms[at].radiator == old @rooms[at].radiator

  // A look that found nothing counts for just as long as the readings show that fault's sign.
  claim every fault: Fault {
    still_shows = if fault == :air { shows_air(reading) } else { shows_stuck(reading) }
    @rooms[at].excused.has(fault) == (old @rooms[at].excused.has(fault) and (fails or still_shows))
  }

  // Sludge is taken back only by correcting the reading that suggested it.
  claim if succeeds and old @rooms[at].sludge == :fresh and not shows_sludge(reading, @readings()) {
    @rooms[at].sludge is none
  } else {
    @rooms[at].sludge == old @rooms[at].sludge
  }

  if round != @round { fail Refusal.out_of_date }
  if @rooms[at].finding is :owed(_) { fail Refusal.fault_first }
  @rooms[at].finding = :read(reading)
  faults = diagnose(reading, @readings(), true)
  edit room = @rooms[at]
  room.excused.retain(fault => faults.has(fault))
  if not faults.has(:sludge) and room.sludge == :fresh { room.sludge = none }
}

// Something has changed that the page didn't ask for, such as the pump's speed.
pub fn Job.restart(edit self) {
  claim @is_all_unread() and @round > old @round
  claim @log == old @log + [:restarted]

  @begin_round(:restarted)
}

// The fitter has bled, freed or flushed a radiator, which changes the flow through all of them.
// Sludge that was left can be flushed at any time.
pub fn Job.mend(edit self, at: Size, fault: Fault) {
  require at < @rooms.size
  claim succeeds
    == (old @suspicion(at) == fault or (fault == :sludge and old @rooms[at].has_sludge_left()))
  claim if fails { identical(self, old self) } else { @is_all_unread() and @round > old @round }
  claim if succeeds { @log == old @log + [:mended(at, fault)] }

  // It ends that one fault in that one radiator, whether it was suspected or left.
  claim every i in 0..@rooms.size {
    @suspicion(i)
      == if succeeds and i == at and old @suspicion(i) == fault { none } else { old @suspicion(i) }
  }

  claim every i in 0..@rooms.size {
    @rooms[i].has_sludge_left()
      == (old @rooms[i].has_sludge_left() and not (succeeds and i == at and fault == :sludge))
  }

  is_left = fault == :sludge and @rooms[at].has_sludge_left()
  if @suspicion(at) != fault and not is_left { fail Refusal.no_such_fault }
  @begin_round(:mended(at, fault))
  edit room = @rooms[at]
  if room.finding == :owed(fault) { room.finding = :unread }
  if is_left { room.sludge = none }
}

// The fitter has looked into a fault and changed nothing, so the readings still stand.
pub fn Job.excuse(edit self, at: Size, fault: Fault) {
  require at < @rooms.size
  claim succeeds == (old @suspicion(at) == fault)
  claim if fails { identical(self, old self) }

  // Nothing more is suspected there, unless it was air, and the valve has still to be looked at.
  claim if succeeds {
    @suspicion(at) is none or (fault == :air and @suspicion(at) == :stuck)
  }

  claim every i in 0..@rooms.size { i == at or @rooms[i] == old @rooms[i] }

  // A look counts for the fault that was looked for, and no other.
  claim every other: Fault {
    @rooms[at].excused.has(other)
      == (old @rooms[at].excused.has(other) or (succeeds and other == fault and fault != :sludge))
  }

  claim if fault != :sludge { @rooms[at].sludge == old @rooms[at].sludge }
  claim if fault == :sludge { excuses_nothing(old self, self) }
  claim if succeeds and fault == :sludge {
    @rooms[at].has_sludge_left()
      and (@rooms[at].sludge == :fresh) == (@rooms[at].finding is :read(_))
  }

  claim if succeeds { @log == old @log + [:excused(at, fault)] }
  claim every i in 0..@rooms.size { @rooms[i].reading() == old @rooms[i].reading() }
  claim every i in 0..@rooms.size { i == at or @suspicion(i) == old @suspicion(i) }

  if @suspicion(at) != fault { fail Refusal.no_such_fault }
  edit room = @rooms[at]
  if fault == :sludge {
    room.sludge = if room.finding is :read(_) { :fresh } else { :standing }
  } else {
    room.excused.push(fault)
  }

  if room.finding is :owed(_) { room.finding = :unread }
  @log.push(:excused(at, fault))
}

// A lockshield won't turn. That isn't logged, since no work was done, and a line after a turn
// would stop the next turn from following it.
pub fn Job.seize(edit self, at: Size) {
  require at < @rooms.size
  claim is_only_marked(old self, at, self)

  @rooms[at].is_seized = true
}

// Valves may be turned once a full round has shown no fault. A slip with one can then be put right
// at once, before the next round is begun.
pub fn Job.may_balance(self) -> Bool {
  claim result == is_ready_for_a_turn(self)

  is_checked = @is_all_read() and @has_heat()
  (is_checked or @has_just_turned()) and not @has_suspicion()
}

fn Job.has_just_turned(self) -> Bool { @is_all_unread() and @log.last() is some(:turned(_)) }

pub fn Job.turn(edit self, turn: Turn) {
  claim succeeds == (old @may_balance() and old @allows(turn))
  claim if fails { identical(self, old self) } else { @is_all_unread() and @round > old @round }
  claim @rooms.size == old @rooms.size
  claim if succeeds { @log == old @log + [:turned(turn)] }

  // Just one valve moves, and it goes where it was told to.
  claim if succeeds {
    @rooms[turn.room].radiator == Radiator {
      ..old @rooms[turn.room].radiator,
      valve: Valve { ..old @valve(turn.room), open: turn.to },
    }
  }

  claim every i in 0..@rooms.size {
    i == turn.room or @rooms[i].radiator == old @rooms[i].radiator
  }

  // That one is no longer seized, and the other marks stay.
  claim every i in 0..@rooms.size {
    @rooms[i].is_seized == (old @rooms[i].is_seized and not (succeeds and i == turn.room))
  }

  // Nobody balances around a fault, loses their heat, or has the pump pushing at throttled valves
  // alone.
  claim if succeeds {
    every i in 0..@rooms.size { old @suspicion(i) is none }
  }

  claim every i in 0..@rooms.size {
    if @valve(i).is_shut() { old @valve(i).is_shut() }
  }

  // Nor on part of a round.
  claim if succeeds {
    old @readings().size == @rooms.size
      or (old @readings().is_empty() and old @log.last() is some(:turned(_)))
  }

  claim if has_full_path(old self) { has_full_path(self) }

  // While a radiator is blocked, closing a valve leaves the pump a clear path through another. That
  // holds for a run of turns too, since none changes which radiators are blocked.
  claim if succeeds and turn.to < turn.from and any i in 0..@rooms.size { @is_blocked(i) } {
    any i in 0..@rooms.size {
      i != turn.room and @valve(i).open == @valve(i).travel and not @is_blocked(i)
    }
  }

  claim every i in 0..@rooms.size { @is_blocked(i) == old @is_blocked(i) }

  if not @may_balance() { fail Refusal.not_ready_to_balance }
  if not @allows(turn) { fail Refusal.not_allowed }
  @begin_round(:turned(turn))
  @rooms[turn.room].radiator.valve.open = turn.to
  @rooms[turn.room].is_seized = false
}

fn Job.begin_round(edit self, work: Work) {
  proved require work is not :excused(_, _) and work.fits(@radiators())
  claim @is_all_unread() and @round > old @round
  claim every room in @rooms { room.sludge != :fresh }

  if @is_all_read() {
    @history.push(Round { readings: @readings(), log_size: @log.size })
  }

  readings = @readings()
  has_heat = @has_heat()
  @rooms = @rooms.map(room => Room {
    ..room,
    finding: if room.suspicion(readings, has_heat) is some(fault) { :owed(fault) } else { :unread },
    sludge: if room.has_sludge_left() { :standing } else { none },
  })

  @round += 1
  @log.push(work)
}

spec fn is_heating_on(job: Job) -> Bool {
  any room in job.rooms { room.finding is :read(reading) and reading.flow >= 300 }
}

// Nothing is suspected. Either the whole house has been read with the heating on, or a valve has
// been turned and nothing at all has been read since.
spec fn is_ready_for_a_turn(job: Job) -> Bool {
  is_checked = is_heating_on(job) and every room in job.rooms { room.finding is :read(_) }
  has_just_turned = job.log.last() is some(:turned(_))
    and every room in job.rooms { room.finding is :unread }
  (is_checked or has_just_turned) and every at in 0..job.rooms.size { job.suspicion(at) is none }
}

spec fn keeps_rooms(before: Job, after: Job) -> Bool {
  after.rooms.size == before.rooms.size
    and every i in 0..after.rooms.size { after.rooms[i].radiator == before.rooms[i].radiator }
}

spec fn excuses_nothing(before: Job, after: Job) -> Bool {
  after.rooms.size == before.rooms.size
    and every i in 0..after.rooms.size { after.rooms[i].excused == before.rooms[i].excused }
}

spec fn keeps_marks(before: Job, after: Job) -> Bool {
  after.rooms.size == before.rooms.size
    and every i in 0..after.rooms.size { after.rooms[i].is_seized == before.rooms[i].is_seized }
}

// One lockshield has been marked as seized. Every valve, reading and fault is as it was.
pub spec fn is_only_marked(before: Job, at: Size, after: Job) -> Bool {
  after.log == before.log
    and after.round == before.round
    and after.history == before.history
    and after.rooms.size == before.rooms.size
    and every i, room in before.rooms {
      after.rooms[i] == Room { ..room, is_seized: room.is_seized or i == at }
    }
}

spec fn keeps_suspicions(before: Job, after: Job) -> Bool {
  after.rooms.size == before.rooms.size
    and every i in 0..after.rooms.size { after.suspicion(i) == before.suspicion(i) }
}

spec fn keeps_sludge(before: Job, after: Job) -> Bool {
  after.rooms.size == before.rooms.size and every i in 0..after.rooms.size {
    if before.rooms[i].has_sludge_left() { after.rooms[i].has_sludge_left() }
  }
}
