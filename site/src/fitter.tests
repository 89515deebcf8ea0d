// A simulated fitter, who does as the advice says in a make-believe house. The trials in
// advice.tests, legwork.tests, rough_houses.tests and seized.tests all use this one, and differ
// only in their houses and in the habits that they give it.
import random { Rng }
import ./advice
import ./draft { Draft }
import ./fault { Fault }
import ./job { Job, Turn }
import ./plumbing { Plumbing }
import ./reading { Feel, Reading }
import ./visit { Entry, Visit }

const now = Moment.from_ms(0)

// A hand goes by the percentage of the water's heat that gets to the bottom of a radiator. It's up
// to five points out each time. A hasty one calls nothing lukewarm for a cool bottom.
pub table Hand | hot_from: Int | cold_below: Int {
  careful      | 60            | 45
  hasty        | 55            | 55
}

// Unless a trial says otherwise, the fitter makes single turns, and gets everything right.
pub data Habits {
  takes_passes: Bool = false,

  // How far out the thermometer can be each time, in tenths of a degree.
  error: Int = 0,

  // With none, each radiator is felt just as the plumbing has it.
  hand: Hand? = none,

  // Sludge can't be seen, so this fitter flushes a radiator the first time that it's suspected.
  flushes_on_trust: Bool = false,
}

pub type Fitter {
  visit: Visit,
  pub readonly plumbing: Plumbing,
  pub readonly habits: Habits,
  rng: Rng,

  // The lockshields that are seized, which the fitter finds out only on trying them.
  wont_turn: List<Size>,

  // The fitter's own note of those that the page has been told about, and of the turns made.
  pub readonly marked: List<Size> = [],
  pub readonly turns: Int = 0,
}

pub fn Fitter.new(
  job: Job,
  plumbing: Plumbing,
  habits: Habits = Habits {},
  rng: Rng = random.new(0),
  wont_turn: [Size] = [],
) -> Fitter {
  Fitter { visit: Visit("", job), plumbing, habits, rng, wont_turn }
}

pub fn Fitter.job(self) -> read Job { @visit.job }

// Does as the advice says, until the job ends.
pub fn Fitter.follow(edit self) {
  while @take_step() {}
}

// The same, but stops short of the first turn that's for balance.
pub fn Fitter.clear_faults(edit self) {
  while advice.next_step(@visit.job) is not :turn(_) and @take_step() {}
}

// Returns false if there was nothing left to do.
fn Fitter.take_step(edit self) -> Bool {
  if @habits.takes_passes and @visit.plan() is some(plan) { @visit.enter(:pass_started(plan), now) }
  if copy @visit.pass is some(pass) {
    @try_turn(pass.next_turn(), :pass_turned(pass), :pass_seized(pass))
    return true
  }

  match advice.next_step(@visit.job) {
    :read(at) => @read(at)
    :mend(at, fault) => @see_to(at, fault)
    :turn(turn) | :open_shut(turn) => @try_turn(turn, :turned(turn), :seized(turn.room, turn.from))
    :start_heating | :balanced | :stalled => return false
  }

  true
}

fn Fitter.read(edit self, at: Size) {
  exact = @plumbing.read(@visit.job, at)
  (one, other) = (@measure(exact.flow), @measure(exact.back))
  var draft = Draft(@visit.job, at)
  draft.fill(Reading { feel: @feel(exact), flow: max(one, other), back: min(one, other) })
  @visit.enter(:reading(draft.finish()), now)
}

fn Fitter.measure(edit self, pipe: Int) -> Int {
  pipe + @rng.between(-@habits.error, @habits.error)
}

fn Fitter.feel(edit self, exact: Reading) -> Feel {
  hand = @habits.hand else return exact.feel
  if exact.feel is :cold | :cold_top | :cold_bottom { return exact.feel }
  if exact.flow < 400 { return :lukewarm }
  kept = 100 * (exact.back - 180) / (exact.flow - 180) + @rng.between(-5, 5)
  if kept >= hand.hot_from {
    :hot
  } else if kept < hand.cold_below {
    :cold_bottom
  } else {
    :lukewarm
  }
}

fn Fitter.see_to(edit self, at: Size, fault: Fault) {
  is_mended = if fault == :sludge and @habits.flushes_on_trust {
    not @visit.job.log.has(:mended(at, :sludge))
  } else {
    @plumbing.fault(@visit.job, at) == fault
  }

  @visit.enter(if is_mended { :mended(at, fault) } else { :excused(at, fault) }, now)
}

fn Fitter.try_turn(edit self, turn: Turn, done: Entry, seized: Entry) {
  expect not @marked.has(turn.room)
  if @wont_turn.has(turn.room) {
    @marked.push(turn.room)
    @visit.enter(seized, now)
  } else {
    @turns += 1
    @visit.enter(done, now)
  }
}

// Each full round that an adjustment has ended was followed by a wait.
pub fn Fitter.waits(self) -> Int { @visit.job.history.size }

// What a perfect thermometer would show now.
pub fn Fitter.truth(self) -> List<Reading> {
  List.filled_by(@visit.job.rooms.size, at => @plumbing.read(@visit.job, at))
}

pub fn coldest_return(readings: [Reading]) -> Int {
  readings.map(it => it.back).min() else panic("no readings")
}
