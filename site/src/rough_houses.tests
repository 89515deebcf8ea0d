// Follows the advice in made-up houses that have three floors, faults, shut lockshields and a
// boiler at 45 to 80 °C. The thermometer is up to a degree out each time, and a radiator that's
// only short of water can feel cold at the bottom.
import random
import ./advice
import ./card
import ./fault { Fault }
import ./fitter { Fitter, Habits, Hand, coldest_return }
import ./helpers { made_up_house }
import ./job { Job }
import ./radiator { Floor }
import ./reading { spread }

const houses = 200

fn rough_house(seed: Int, hand: Hand, takes_passes: Bool = false) -> Fitter {
  (plain, pipes) = made_up_house(seed)
  var rng = random.stream(seed, 1), radiators = plain.radiators(), plumbing = pipes
  plumbing.flow_tenths = 50 * rng.between(9, 16)
  for at, edit radiator in radiators {
    radiator.floor = Floor.all[rng.below(3)]

    // The first radiator is left working, so that the heating can be seen to be on.
    if at == 0 { continue }
    if rng.chance(0.08) { radiator.valve.open = 0 }
    if rng.chance(0.2) { plumbing.rooms[at].fault = rng.choice(Fault.all) }
  }

  habits = Habits { takes_passes, error: 10, hand, flushes_on_trust: true }
  Fitter(Job(radiators), plumbing, habits: habits, rng: rng)
}

// Of the radiators with no sludge, how many were ever felt as cold at the bottom, and how many were
// sent to be flushed.
data Flushes { starved: Int = 0, flushed: Int = 0 }

// `cool` is for the houses whose boiler is under 60 °C.
data Tally { balanced: Int = 0, cool: Flushes = Flushes {}, hot: Flushes = Flushes {} }

fn Tally.count(edit self, fitter: Fitter) {
  job = fitter.job()
  if advice.next_step(job) == :balanced { @balanced += 1 }
  rounds = job.history.map(round => round.readings) + [job.readings()]
  edit flushes = if fitter.plumbing.flow_tenths < 600 { @cool } else { @hot }
  for at, room in fitter.plumbing.rooms {
    if room.fault == :sludge { continue }
    if rounds.any(round => round[at].feel == :cold_bottom) { flushes.starved += 1 }
    if job.log.has(:mended(at, :sludge)) { flushes.flushed += 1 }
  }
}

// Sees a job through, and checks what has to be so in every house.
fn do_job(edit fitter: Fitter) {
  fitter.clear_faults()

  // Balancing begins with no air or stuck valve left.
  rooms = fitter.job().rooms.size
  for at in 0..rooms {
    expect fitter.plumbing.fault(fitter.job(), at) is none | some(:sludge)
  }

  (before, shut_ones_opened) = (fitter.truth(), fitter.turns)
  fitter.follow()
  (job, after) = (fitter.job(), fitter.truth())
  expect fitter.turns - shut_ones_opened <= 5 * rooms

  // Nobody is sent to bleed a radiator that has no air in it.
  expect not job.log.any(work => work is :excused(_, :air))

  // The thermometer can't tell the coldest radiator from one that's within its error. A pass
  // aims every valve at its best setting, and so is likelier to take one a quarter turn too far.
  allowance = if fitter.habits.takes_passes { 20 } else { 10 }
  expect coldest_return(after) >= coldest_return(before) - allowance

  sheet = card.write(job) else panic("the job ended with no card")
  expect sheet.verdict == :balanced or spread(after) <= spread(before)
  for at, row in sheet.rows {
    expect not row.valve.is_shut()
    if fitter.plumbing.fault(job, at) is not none {
      expect sheet.to_do_words().any(line => line.starts_with("{row.name}: "))
    }
  }
}

fn tally_of(hand: Hand, takes_passes: Bool = false) -> Tally {
  var tally = Tally {}
  for seed in 0..houses {
    var fitter = rough_house(seed, hand, takes_passes: takes_passes)
    do_job(edit fitter)
    tally.count(fitter)
  }

  tally
}

test "the rough houses have every kind of trouble" {
  fitters = List.filled_by(houses, seed => rough_house(seed, :careful))
  radiators = fitters.flat_map(it => it.job().radiators())
  faults = fitters.flat_map(it => it.plumbing.rooms.filter_map(room => room.fault))
  expect Fault.all.all(fault => faults.count(it => it == fault) >= 50)
  expect radiators.count(it => it.valve.is_shut()) >= 50
  expect radiators.count(it => it.floor == :second) >= 300
  expect fitters.any(it => it.truth()[0].flow < 460) and fitters.any(it => it.truth()[0].flow > 750)
}

// README.md gives the figures in these tests, so change it when they change.
test "in rough houses, a careful hand sends one starved radiator in six to be flushed" {
  set_time_limit(5m)
  expect tally_of(:careful) == Tally {
    balanced: 167,
    cool: Flushes { starved: 22, flushed: 8 },
    hot: Flushes { starved: 32, flushed: 1 },
  }
}

test "in rough houses, a hasty hand sends most starved radiators to be flushed" {
  set_time_limit(5m)
  expect tally_of(:hasty) == Tally {
    balanced: 168,
    cool: Flushes { starved: 66, flushed: 57 },
    hot: Flushes { starved: 90, flushed: 56 },
  }
}

test "in rough houses, taking every pass balances about as many as single turns do" {
  set_time_limit(5m)
  expect tally_of(:careful, takes_passes: true).balanced == 170
}
