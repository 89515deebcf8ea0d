// A job as it's saved, with where it is and when things happened.
import json { Json }
import ./advice
import ./draft { Taken }
import ./fault { Fault }
import ./job { Job, Refusal, Turn, is_allowed, is_only_marked }
import ./old_versions { VisitV1 }
import ./pass { Pass, has_each_valve_once, rest_is_allowed }
import ./practice
import ./valve { Quarters }

// Pipes take about this long to show what an adjustment has done.
const settling_time = 10m

pub type Visit {
  pub readonly address: Text,
  pub readonly job: Job,
  pub readonly adjusted_at: Moment? = none,
  pub readonly read_at: Moment? = none,
  pub readonly pass: Pass? = none,
  pub readonly passes_started: Int = 0,

  // If the last entry passed over a turn of the pass, these are the turns that fell with it.
  pub readonly dropped: List<Turn> = [],
}
  claim if @pass is some(pass) { pass.fits(@job) }

  // From a pass's first turn on, there's no reading to show or to advise on.
  claim if @pass is some(pass) and pass.made > 0 { @job.is_all_unread() }
  claim every turn in @dropped { turn.room < @job.rooms.size }

pub fn Visit.new(address: Str, take job: Job) -> Visit { Visit { address, job } }

// Something that the fitter tells the page. A pass's entries have the pass as it was on the screen.
pub type Entry =
  | reading(Taken)
  | practice_readings
  | mended(room: Size, fault: Fault)
  | excused(room: Size, fault: Fault)
  | turned(Turn)
  | seized(room: Size, open: Quarters)
  | restarted
  | pass_started(Pass)
  | pass_turned(Pass)
  | pass_skipped(Pass)
  | pass_seized(Pass)
  | pass_ended(Pass)

// The turn that the fitter says has been made, in a pass or out of one.
pub fn Entry.turn(self) -> Turn? {
  match self {
    :turned(turn) => turn
    :pass_turned(shown) => shown.next_turn()
    else => none
  }
}

// The room whose lockshield the fitter says won't turn.
spec fn Entry.seized_room(self) -> Size? {
  match self {
    :seized(room, _) => room
    :pass_seized(shown) => shown.turns[0].room
    else => none
  }
}

// The pass that could be started now.
pub fn Visit.plan(self) -> Pass? {
  if @pass is not none { return none }
  Pass { round: @job.round, number: @passes_started + 1, turns: try advice.plan_pass(@job) }
}

pub fn Visit.enter(edit self, entry: Entry, now: Moment) {
  claim succeeds == is_welcome(old self, entry)
  claim if fails { identical(self, old self) } else { is_noted(old @job, entry, @job) }
  claim @address == old @address

  // A turn, a repair or "Read again" wipes the readings and starts the wait, and nothing else does.
  claim if succeeds and entry is :turned(_) | :pass_turned(_) | :mended(_, _) | :restarted {
    @job.readings().is_empty() and @job.round > old @job.round and @adjusted_at == now
  } else {
    @job.round == old @job.round and @adjusted_at == old @adjusted_at
  }

  // No valve moves unless the fitter says so.
  claim @job.rooms.size == old @job.rooms.size
  claim every at in 0..@job.rooms.size {
    @job.valve(at).open
      == if succeeds and entry.turn() is some(turn) and turn.room == at {
        turn.to
      } else {
        old @job.valve(at).open
      }
  }

  // Nor is one marked as seized, and only turning it takes the mark away.
  claim every at, room in @job.rooms {
    room.is_seized
      == if succeeds and entry.turn()?.room == at {
        false
      } else {
        old @job.rooms[at].is_seized or (succeeds and entry.seized_room() == at)
      }
  }

  // The card is dated by its last reading.
  claim @read_at == if succeeds and entry is :reading(_) { some(now) } else { old @read_at }

  // A pass begins just as it's planned from this round, under a number that none has had before.
  claim if succeeds and entry is :pass_started(plan) {
    old @pass is none
      and @pass == plan
      and advice.plan_pass(@job) == plan.turns
      and plan.number == @passes_started == old @passes_started + 1
  } else {
    @passes_started == old @passes_started
  }

  // Any other entry but its own turn, skip or mark ends it.
  claim if succeeds
      and entry is not :pass_started(_) | :pass_turned(_) | :pass_skipped(_) | :pass_seized(_) {
    @pass is none
  }

  // A turn leaves the rest of the pass as it was. After a skip or a mark, each later turn is kept
  // or named.
  claim if succeeds and entry is :pass_turned(shown) { @turns_to_come() == shown.turns[1..] }
  claim if succeeds and entry is :pass_skipped(shown) | :pass_seized(shown) {
    every turn in shown.turns[1..] { @turns_to_come().has(turn) != @dropped.has(turn) }
  }

  // Either way it only loses turns, and never comes back to the valve that it has just offered.
  claim if succeeds
      and entry is :pass_turned(shown) | :pass_skipped(shown) | :pass_seized(shown)
      and @pass is some(pass) {
    pass.number == shown.number
      and every turn in pass.turns { shown.turns.has(turn) and turn.room != shown.turns[0].room }
  }

  if entry is :pass_turned(shown) | :pass_skipped(shown) | :pass_seized(shown) | :pass_ended(shown)
      and @pass != shown {
    fail Refusal.out_of_date
  }

  if @pass is some(current) {
    proof has_each_valve_once(current.turns, @job.radiators(), @job.blockages())
  }

  // Any entry that doesn't carry the pass on ends it.
  var pass: Pass? = none, dropped = List<Turn>()
  round_before = @job.round
  match entry {
    :reading(taken) => @job.record(taken.room, taken.reading, taken.round)
    :practice_readings => practice.behind_the_walls.read_all(edit @job)
    :mended(room, fault) => @job.mend(room, fault)
    :excused(room, fault) => @job.excuse(room, fault)
    :turned(turn) => @job.turn(turn)
    :seized(room, open) => {
      if @pass is not none or @job.valve(room).open != open { fail Refusal.out_of_date }
      @job.seize(room)
    }
    :restarted => @job.restart()
    :pass_started(plan) => {
      if @plan() != plan { fail Refusal.out_of_date }
      (pass, @passes_started) = (plan, plan.number)
    }
    :pass_turned(shown) => {
      spec before = @job
      proof offers_a_safe_turn(self, shown)
      @job.turn(shown.next_turn())
      prove @job.blockages() == before.blockages()
      proof rest_is_allowed(shown.turns, before.radiators(), @job.radiators(), @job.blockages())
      pass = shown.after_turn()
    }
    :pass_skipped(shown) => (pass, dropped) = shown.after_skip(@job)
    :pass_seized(shown) => {
      (pass, dropped) = shown.after_skip(@job)
      spec before = @job
      @job.seize(shown.next_turn().room)
      prove @job.radiators() == before.radiators()
      prove @job.may_balance()
      prove @job.blockages() == before.blockages()
    }
    :pass_ended(_) => {}
  }

  (@pass, @dropped) = (pass, dropped)
  if entry is :reading(_) { @read_at = now }
  if @job.round != round_before { @adjusted_at = now }
}

spec fn Visit.turns_to_come(self) -> [Turn] {
  if @pass is some(pass) { pass.turns } else { [] }
}

// Whatever has been made or skipped, the turn that a pass offers can't force a seized lockshield,
// or leave the pump pushing at throttled or blocked radiators alone.
pub proof fn offers_a_safe_turn(visit: Visit, pass: Pass) {
  require visit.pass == pass

  spec job = visit.job
  spec turn = pass.next_turn()
  claim job.may_balance() and job.allows(turn) and turn.to > 0
  claim not job.rooms[turn.room].is_seized
  claim if turn.to < turn.from and job.valve(turn.room).is_fully_open() {
    any at in 0..job.rooms.size { at != turn.room and job.valve(at).is_fully_open() }
  }

  claim if turn.to < turn.from and any at in 0..job.rooms.size { job.is_blocked(at) } {
    any at in 0..job.rooms.size {
      at != turn.room and job.valve(at).is_fully_open() and not job.is_blocked(at)
    }
  }
}

// The minutes until the pipes have settled, rounded up.
pub fn Visit.minutes_to_settle(self, now: Moment) -> Int {
  left = (@adjusted_at else return 0) + settling_time - now
  left.ms().clamp(0, settling_time.ms()).ceil_div(60_000)
}

// Whether the job, as it stands, has a place for this entry.
pub spec fn is_welcome(visit: Visit, entry: Entry) -> Bool {
  job = visit.job
  match entry {
    :reading(taken) => taken.room < job.rooms.size
      and taken.round == job.round
      and job.rooms[taken.room].finding is not :owed(_)
    :mended(room, fault) => room < job.rooms.size
      and (job.suspicion(room) == fault or (fault == :sludge and job.rooms[room].has_sludge_left()))
    :excused(room, fault) => room < job.rooms.size and job.suspicion(room) == fault
    :turned(turn) => job.may_balance() and job.allows(turn)
    :seized(room, open) =>
      visit.pass is none and room < job.rooms.size and job.valve(room).open == open
    :practice_readings | :restarted => true
    :pass_started(plan) => visit.plan() == plan
    :pass_turned(shown) | :pass_skipped(shown) | :pass_seized(shown) | :pass_ended(shown) =>
      visit.pass == shown
  }
}

// The job has just what the fitter said: a reading or a mark in its own room, or one more line of
// the log.
pub spec fn is_noted(before: Job, entry: Entry, after: Job) -> Bool {
  match entry {
    :reading(taken) => after.log == before.log
      and after.rooms.size == before.rooms.size
      and every at, room in after.rooms {
        if at == taken.room {
          room.finding == :read(taken.reading)
        } else {
          room == before.rooms[at]
        }
      }
    :practice_readings => after.log == before.log
    :mended(room, fault) => after.log == before.log + [:mended(room, fault)]
    :excused(room, fault) => after.log == before.log + [:excused(room, fault)]
    :turned(turn) => after.log == before.log + [:turned(turn)]
    :seized(room, _) => is_only_marked(before, room, after)
    :restarted => after.log == before.log + [:restarted]
    :pass_turned(shown) => after.log == before.log + [:turned(shown.turns[0])]
    :pass_seized(shown) => is_only_marked(before, shown.turns[0].room, after)
    :pass_started(_) | :pass_skipped(_) | :pass_ended(_) => identical(after, before)
  }
}

pub Visit is Json {
  is_saved = true
  version = 2
  fn upgrade(take old: VisitV1) -> Visit {
    Visit {
      address: old.address,
      job: old.job,
      adjusted_at: old.adjusted_at,
      read_at: old.read_at,
      pass: old.upgraded_pass(),
      passes_started: old.passes_started,
      dropped: old.dropped,
    }
  }
}
