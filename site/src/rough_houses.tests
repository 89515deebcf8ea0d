// Follows the advice in made-up houses that have three floors, faults, shut lockshields and a
// boiler at 45 to 80 °C. The thermometer is up to a degree out each time, and a radiator that's
// only short of water can feel cold at the bottom.
import random { Rng }
import ./advice
import ./card
import ./fault { Fault }
import ./helpers { made_up_house }
import ./job { Job }
import ./plumbing { Plumbing }
import ./radiator { Floor }
import ./reading { Feel, Reading, spread }

const houses = 200

// A hand goes by the percentage of the water's heat that gets to the bottom of a radiator. It's up
// to five points out each time. A hasty one calls nothing lukewarm for a cool bottom.
table Hand | hot_from: Int | cold_below: Int {
  careful  | 60            | 45
  hasty    | 55            | 55
}

type Fitter {
  job: Job,
  plumbing: Plumbing,
  hand: Hand,
  rng: Rng,
  turns: Int = 0,
  takes_passes: Bool = false,
}

fn rough_house(seed: Int, hand: Hand) -> Fitter {
  (plain, pipes) = made_up_house(seed)
  var rng = random.stream(seed, 1), radiators = plain.radiators(), plumbing = pipes
  plumbing.flow_tenths = 50 * rng.between(9, 16)
  for at, edit radiator in radiators {
    radiator.floor = Floor.all[rng.below(3)]

    // The first radiator is left working, so that the heating can be seen to be on.
    if at == 0 { continue }
    if rng.chance(0.08) { radiator.valve.open = 0 }
    if rng.chance(0.2) { plumbing.rooms[at].fault = rng.choice(Fault.all) }
  }

  Fitter { job: Job(radiators), plumbing, hand, rng }
}

// What a perfect thermometer would show.
fn Fitter.truth(self) -> List<Reading> {
  List.filled_by(@job.rooms.size, at => @plumbing.read(@job, at))
}

fn Fitter.feel(edit self, truth: Reading) -> Feel {
  if truth.feel is :cold | :cold_top | :cold_bottom { return truth.feel }
  if truth.flow < 400 { return :lukewarm }
  kept = 100 * (truth.back - 180) / (truth.flow - 180) + @rng.between(-5, 5)
  if kept >= @hand.hot_from {
    :hot
  } else if kept < @hand.cold_below {
    :cold_bottom
  } else {
    :lukewarm
  }
}

fn Fitter.read(edit self, at: Size) {
  truth = @plumbing.read(@job, at)
  (one, other) = (truth.flow + @rng.between(-10, 10), truth.back + @rng.between(-10, 10))
  reading = Reading { feel: @feel(truth), flow: max(one, other), back: min(one, other) }
  @job.record(at, reading, @job.round)
}

// Air and a stuck valve can be seen to be there or not. Sludge can't, so a radiator is flushed on
// trust the first time.
fn Fitter.see_to(edit self, at: Size, fault: Fault) {
  is_mended = if fault == :sludge {
    not @job.log.has(:mended(at, :sludge))
  } else {
    @plumbing.fault(@job, at) == fault
  }

  if is_mended { @job.mend(at, fault) } else { @job.excuse(at, fault) }
}

// Does as the advice says, until it's time for a balancing turn or the job has ended.
fn Fitter.clear_faults(edit self) {
  loop {
    match advice.next_step(@job) {
      :read(at) => @read(at)
      :mend(at, fault) => @see_to(at, fault)
      :open_shut(turn) => @job.turn(turn)
      :start_heating | :turn(_) | :balanced | :stalled => return
    }
  }
}

fn Fitter.balance(edit self) {
  while advice.next_step(@job) is :turn(advised) {
    turns = if @takes_passes and advice.plan_pass(@job) is some(plan) { plan } else { [advised] }
    for turn in turns { @job.turn(turn) }
    @turns += turns.size
    @clear_faults()
  }
}

fn coldest_return(readings: [Reading]) -> Int {
  readings.map(it => it.back).min() else panic("no readings")
}

// Of the radiators with no sludge, how many were ever felt as cold at the bottom, and how many were
// sent to be flushed.
data Flushes { starved: Int = 0, flushed: Int = 0 }

// `cool` is for the houses whose boiler is under 60 °C.
data Tally { balanced: Int = 0, cool: Flushes = Flushes {}, hot: Flushes = Flushes {} }

fn Tally.count(edit self, fitter: Fitter) {
  job = fitter.job
  if advice.next_step(job) == :balanced { @balanced += 1 }
  rounds = job.history.map(round => round.readings) + [job.readings()]
  edit flushes = if fitter.plumbing.flow_tenths < 600 { @cool } else { @hot }
  for at, room in fitter.plumbing.rooms {
    if room.fault == :sludge { continue }
    if rounds.any(round => round[at].feel == :cold_bottom) { flushes.starved += 1 }
    if job.log.has(:mended(at, :sludge)) { flushes.flushed += 1 }
  }
}

// Sees a job through, and checks what has to be so in every house.
fn Fitter.do_job(edit self) {
  @clear_faults()

  // Balancing begins with no air or stuck valve left.
  for at in 0..@job.rooms.size { expect @plumbing.fault(@job, at) is none | some(:sludge) }

  before = @truth()
  @balance()
  expect @turns <= 5 * @job.rooms.size

  // Nobody is sent to bleed a radiator that has no air in it.
  expect not @job.log.any(work => work is :excused(_, :air))

  // The thermometer can't tell the coldest radiator from one that's within its error. A pass
  // aims every valve at its best setting, and so is likelier to take one a quarter turn too far.
  expect coldest_return(@truth()) >= coldest_return(before) - if @takes_passes { 20 } else { 10 }

  sheet = card.write(@job) else panic("the job ended with no card")
  expect sheet.verdict == :balanced or spread(@truth()) <= spread(before)
  for at, row in sheet.rows {
    expect not row.valve.is_shut()
    if @plumbing.fault(@job, at) is not none {
      expect sheet.to_do_words().any(line => line.starts_with("{row.name}: "))
    }
  }
}

fn tally_of(hand: Hand, takes_passes: Bool = false) -> Tally {
  var tally = Tally {}
  for seed in 0..houses {
    var fitter = Fitter { ..rough_house(seed, hand), takes_passes }
    fitter.do_job()
    tally.count(fitter)
  }

  tally
}

test "the rough houses have every kind of trouble" {
  fitters = List.filled_by(houses, seed => rough_house(seed, :careful))
  radiators = fitters.flat_map(it => it.job.radiators())
  faults = fitters.flat_map(it => it.plumbing.rooms.filter_map(room => room.fault))
  expect Fault.all.all(fault => faults.count(it => it == fault) >= 50)
  expect radiators.count(it => it.valve.is_shut()) >= 50
  expect radiators.count(it => it.floor == :second) >= 300
  expect fitters.any(it => it.truth()[0].flow < 460) and fitters.any(it => it.truth()[0].flow > 750)
}

// README.md gives the figures in these tests, so change it when they change.
test "in rough houses, a careful hand sends one starved radiator in six to be flushed" {
  set_time_limit(5m)
  expect tally_of(:careful) == Tally {
    balanced: 167,
    cool: Flushes { starved: 22, flushed: 8 },
    hot: Flushes { starved: 32, flushed: 1 },
  }
}

test "in rough houses, a hasty hand sends most starved radiators to be flushed" {
  set_time_limit(5m)
  expect tally_of(:hasty) == Tally {
    balanced: 168,
    cool: Flushes { starved: 66, flushed: 57 },
    hot: Flushes { starved: 90, flushed: 56 },
  }
}

test "in rough houses, taking every pass balances about as many as single turns do" {
  set_time_limit(5m)
  expect tally_of(:careful, takes_passes: true).balanced == 170
}
