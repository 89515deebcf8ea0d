import random
import ./fitter { Fitter, coldest_return }
import ./helpers {
  excuse_all, felt, half_close, job_with, made_up_house, read_all, three_greedy, with_seized,
}
import ./plumbing { Hidden, Plumbing }
import ./practice
import ./radiator { Radiator }
import ./valve { Quarters }

const greedy = Reading { feel: :hot, flow: 700, back: 660 }
const starved = Reading { feel: :lukewarm, flow: 660, back: 380 }
const dead = Reading { feel: :cold, flow: 190, back: 190 }

test "the round is finished, then faults are seen to, and only then is a valve closed" {
  airy = felt(:cold_top, 70, 66)
  expect next_step(job_with([12, 12], [airy])) == :read(1)
  expect next_step(job_with([12, 12], [airy, starved])) == :mend(0, :air)
  expect next_step(job_with([12, 12], [greedy, starved]))
    == :turn(Turn { room: 0, from: 12, to: 6 })
}

test "a cold house is put down to the boiler, and a shut lockshield is opened" {
  expect next_step(job_with([12, 12], [dead, dead])) == :start_heating
  expect next_step(job_with([12, 0], [greedy, dead]))
    == :open_shut(Turn { room: 1, from: 0, to: 12 })
}

test "a cold radiator's own valve is opened before the last open one is closed" {
  :turn(turn) = next_step(job_with([12, 2], [greedy, starved])) else panic("no turn")
  expect turn.room == 1 and turn.to > 2
}

test "a house is balanced when its drops are within five degrees" {
  expect next_step(job_with([12, 12], [felt(:hot, 70, 62), felt(:hot, 70, 57)])) == :balanced
  expect next_step(job_with([12, 12], [felt(:hot, 70, 62), felt(:hot, 70, 56)])) != :balanced
  expect next_step(job_with([12, 12], [felt(:hot, 70, 62), felt(:lukewarm, 40, 32)])) is :turn(_)
}

// A fitter who gets everything right sees the job through. Returns the number of turns.
fn follow(edit job: Job, plumbing: Plumbing) -> Int {
  var fitter = Fitter(job, plumbing)
  fitter.follow()
  job = fitter.job()
  fitter.turns
}

test "the practice house is balanced in seven turns" {
  var job = practice.new_job()
  expect follow(edit job, practice.behind_the_walls) == 7
  expect next_step(job) == :balanced and job.valve(5).is_fully_open()
}

test "in made-up houses, the advice ends soon, and leaves the coldest radiator no colder" {
  set_time_limit(120s)
  var balanced = 0
  for seed in 0..60 {
    (house, plumbing) = made_up_house(seed)
    var job = house
    plumbing.read_all(edit job)
    before = job.readings()
    expect follow(edit job, plumbing) <= 3 * job.rooms.size
    expect coldest_return(job.readings()) >= coldest_return(before)
    if next_step(job) == :balanced {
      balanced += 1
    } else {
      expect spread(job.readings()) < spread(before)
    }
  }

  expect balanced >= 40
}

// The spread that the advice ends with, if the valves are found with these settings.
fn final_spread(radiators: [Radiator], settings: [Quarters], plumbing: Plumbing) -> Int {
  var found: List<Radiator> = radiators
  for at, open in settings { found[at].valve.open = open }
  var job = Job(found)
  expect follow(edit job, plumbing) <= 4 * job.rooms.size
  spread(job.readings())
}

test "a house that's found with one valve fully open ends nearly as even as with all of them" {
  set_time_limit(5m)
  for seed in 0..60 {
    (house, plumbing) = made_up_house(seed)
    radiators = house.radiators()
    var rng = random.stream(seed, 2), settings = List<Quarters>()
    for radiator in radiators { settings.push(rng.between(1, radiator.valve.travel - 1)) }

    // The first radiator is the nearest on its floor, and so is often the greediest.
    full = if seed % 2 == 0 { 0 } else { rng.below(radiators.size) }
    settings[full] = radiators[full].valve.travel
    from_open = final_spread(radiators, radiators.map(it => it.valve.travel), plumbing)
    expect final_spread(radiators, settings, plumbing) <= max(from_open, balanced_spread) + 30
  }
}

test "the rest of the house isn't starved for a radiator that's blocked" {
  tails = each(30.0, 300.0, 30_000.0)
  var job = job_with([12, 12, 12], [])
  plumbing = Plumbing {
    head: 30.0,
    boiler: 0.3,
    riser: 0.02,
    rooms: [0.5, 0.5, tails].map(it => Hidden { pipe: 0.05, tails: it }),
  }

  _ = follow(edit job, plumbing)
  expect job.readings()[..2].all(reading => reading.feel == :hot)

  // If next to no water gets through it, the others are left with no more than an ordinary drop.
  if tails > 1000.0 {
    expect (job.readings()[..2].map(it => it.drop()).max() else 0) <= 150
  }
}

test "a hot radiator with a wide drop is closed for one that's starved" {
  (open, hot, lukewarm): (Quarters, Reading, Reading) = each(
    (
      12,
      Reading { feel: :hot, flow: 525, back: 375 },
      Reading { feel: :lukewarm, flow: 470, back: 225 },
    ),
    (
      6,
      Reading { feel: :hot, flow: 520, back: 365 },
      Reading { feel: :lukewarm, flow: 495, back: 270 },
    ),
  )

  step = next_step(job_with([open, open, 12], [hot, hot, lukewarm]))
  expect step is :turn(turn) and turn.room < 2 and turn.is_closing()
}

// Two radiators by a tight boiler, and a third at the end of a long pipe.
fn slow_house() -> Plumbing {
  near = Hidden { pipe: 0.0, tails: 0.2 }
  rooms = [near, near, Hidden { pipe: 3.0, tails: 1.0 }]
  Plumbing { head: 40.0, boiler: 25.0, riser: 0.0, flow_tenths: 550, rooms }
}

test "a house with a wide drop is balanced in four turns" {
  var job = job_with([12, 12, 12], [])
  expect follow(edit job, slow_house()) == 4
  expect next_step(job) == :balanced and job.readings()[2].back == 330
}

test "beside a restricted radiator, those with a wide drop are left a quarter of their travel" {
  var job = job_with([12, 12, 12], []), plumbing = slow_house()
  plumbing.rooms[2].tails = 30.0
  _ = follow(edit job, plumbing)
  expect next_step(job) == :stalled and job.radiators().map(it => it.valve.open) == [3, 3, 12]
}

test "however wide their drop, radiators with twice the water of another are closed for it" {
  for flow in 450..=800 by 50 {
    for percent_kept in 30..=90 by 5 {
      // On half the water, a radiator keeps that part of its heat twice over.
      kept = (flow - 180) * percent_kept / 100
      warm = Reading { feel: :hot, flow, back: 180 + kept }
      short = Reading { feel: :lukewarm, flow, back: 180 + kept * percent_kept / 100 }
      if is_balanced([warm, short]) { continue }
      for count in 1..=4 {
        job = job_with(List.filled(count + 1, 12), List.filled(count, warm) + [short])
        expect next_step(job) is :turn(turn) and turn.room < count and turn.is_closing()
      }
    }
  }
}

test "however slow the pump, a made-up house that isn't balanced gets a turn" {
  set_time_limit(120s)
  (head, boiler) = each((1.0, 10.0), (1.0, 40.0), (0.15, 1.0), (0.05, 1.0))
  for seed in 0..100 {
    (house, pipes) = made_up_house(seed)
    var job = house
    Plumbing { ..pipes, head: head * pipes.head, boiler: boiler * pipes.boiler }.read_all(edit job)
    expect next_step(job) != :stalled
  }
}

test "a radiator that's stone cold with a free valve is still given water from a greedy one" {
  var job = job_with([12, 12, 12], [greedy, felt(:hot, 70, 58), dead])
  job.excuse(2, :stuck)
  expect next_step(job) == :turn(Turn { room: 0, from: 12, to: 6 })
}

test "beside a blocked radiator, a greedy one is closed once another is fully open" {
  readings = [greedy, felt(:hot, 70, 58), dead]
  from = each(12, 10)
  var job = job_with([from, 11, 12], readings)
  job.excuse(2, :stuck)
  expect next_step(job) == :turn(Turn { room: 1, from: 11, to: 12 })
  job.turn(Turn { room: 1, from: 11, to: 12 })
  read_all(edit job, readings)
  expect next_step(job) == :turn(Turn { room: 0, from, to: from / 2 })
}

test "a house in which every radiator is blocked gets no turn" {
  var job = job_with([12, 12], [felt(:cold, 70, 20), dead])
  for at in 0..2 { job.excuse(at, :stuck) }
  expect next_step(job) == :stalled
}

test "in made-up houses with a blocked radiator, the advice ends soon, and leaves a clear path" {
  set_time_limit(5m)
  for seed in 0..60 {
    (house, pipes) = made_up_house(seed)
    var job = house, plumbing = pipes
    blocked = seed % job.rooms.size
    plumbing.rooms[blocked].tails = 1e9
    expect follow(edit job, plumbing) <= 3 * job.rooms.size
    expect next_step(job) == :stalled and job.rooms[blocked].excused == [:stuck]

    // A house that's found with no clear path can keep its settings, if they're good enough.
    if job.log.any(work => work is :turned(turn) and turn.to < turn.from) {
      expect job.rooms.any(room => room.excused.is_empty() and room.radiator.valve.is_fully_open())
    }
  }
}

test "a radiator that's stone cold behind a nearly shut lockshield has it opened first" {
  var job = job_with([12, 12, 1], [felt(:hot, 70, each(55, 57)), felt(:hot, 70, 55), dead])
  job.excuse(2, :stuck)
  expect next_step(job) == :turn(Turn { room: 2, from: 1, to: 12 })
}

test "a greedy radiator with the only fully open valve is closed once another is fully open" {
  readings = [greedy, felt(:hot, 70, 58)]
  var job = job_with([12, 11], readings)
  expect next_step(job) == :turn(Turn { room: 1, from: 11, to: 12 })
  job.turn(Turn { room: 1, from: 11, to: 12 })
  read_all(edit job, readings)
  expect next_step(job) == :turn(Turn { room: 0, from: 12, to: 6 })
}

test "a starved radiator is opened a little, where the only other way is to close the last path" {
  expect next_step(job_with([12, 1], [felt(:hot, 70, 55), starved]))
    == :turn(Turn { room: 1, from: 1, to: 3 })
}

test "the advice gives up on a turn that has twice been taken back" {
  var job = job_with([2, 12], [greedy, starved])
  for _ in 0..2 {
    expect next_step(job) == :turn(Turn { room: 0, from: 2, to: 1 })
    job.turn(Turn { room: 0, from: 2, to: 1 })
    job.turn(Turn { room: 0, from: 1, to: 2 })
    read_all(edit job, [greedy, starved])
  }

  expect next_step(job) == :stalled
}

test "any readings at all get an answer" (rooms: List<(Radiator, Reading)>) {
  var job = Job(rooms.map(room => room.0)) catch _ { return }
  read_all(edit job, rooms.map(room => room.1))
  excuse_all(edit job)
  if next_step(job) is :turn(turn) | :open_shut(turn) { job.turn(turn) }
}

test "a pass trims each greedy radiator, and leaves the cold one alone" {
  expect plan_pass(job_with([12, 12, 12, 12], three_greedy()))
    == [half_close(0), half_close(1), half_close(2)]
}

test "a pass opens before it closes, which frees the only valve that's fully open" {
  expect plan_pass(job_with([12, 8, 8, 6], three_greedy())) == [
    Turn { room: 3, from: 6, to: 12 },
    half_close(0),
    half_close(1, from: 8),
    half_close(2, from: 8),
  ]
}

test "a pass waits for a fault, and then leaves a clear path beside a blocked radiator" {
  var job = job_with([12, 12, 12, 12], three_greedy()[..3] + [felt(:cold, 19, 18)])
  expect plan_pass(job) is none
  job.excuse(3, :stuck)
  expect plan_pass(job) == [half_close(0), half_close(1)]
}

test "there's no pass for one turn, on part of a round, or in a balanced house" {
  expect plan_pass(job_with([12, 12], [greedy, starved])) is none
  expect plan_pass(job_with([12, 12, 12, 12], three_greedy()[..3])) is none
  expect plan_pass(job_with([12, 12, 12], [greedy, greedy, greedy])) is none
}

test "there's no pass while a radiator with no water has a lockshield to open" {
  open = each(0, 11)
  var job = job_with([12, 12, 12, open], three_greedy()[..3] + [dead])
  if open > 0 { job.excuse(3, :stuck) }
  expect next_step(job) is :turn(turn) | :open_shut(turn) and turn.room == 3
  expect plan_pass(job) is none
}

test "a pass leaves out a turn that has twice been taken back" {
  var job = job_with([12, 12, 12, 12], three_greedy())
  for _ in 0..2 {
    job.turn(half_close(1))
    job.turn(Turn { room: 1, from: 6, to: 12 })
  }

  read_all(edit job, three_greedy())
  expect plan_pass(job) == [half_close(0), half_close(2)]
}

test "whatever the readings, the job takes each turn of a pass" (rooms: List<(Radiator, Reading)>) {
  var job = Job(rooms.map(room => room.0)) catch _ { return }
  read_all(edit job, rooms.map(room => room.1))
  excuse_all(edit job)
  for turn in plan_pass(job) else [] { job.turn(turn) }
}

test "the advice and a pass go on without a seized lockshield, until none is worth turning" {
  job = job_with([12, 12, 12, 12], three_greedy())
  expect next_step(job) == :turn(half_close(2))
  expect next_step(with_seized(job, [2])) is :turn(turn) and turn.room < 2 and turn.is_closing()
  expect plan_pass(with_seized(job, [2])) == [half_close(0), half_close(1)]
  expect next_step(with_seized(job, [0, 1, 2])) == :stalled
}

test "a radiator with no water doesn't hold up the rest, if its lockshield won't open further" {
  var job = job_with([12, 12, 12, 3], three_greedy()[..3] + [dead])
  job.excuse(3, :stuck)
  expect next_step(job) == :turn(Turn { room: 3, from: 3, to: 12 })
  job.seize(3)
  expect next_step(job) is :turn(turn) and turn.is_closing()
  expect plan_pass(job) == [half_close(0), half_close(1)]
}

test "a new path is made through another valve, if the best one for it is seized" {
  job = job_with([12, 11, 11], [greedy, felt(:hot, 70, 59), felt(:hot, 70, 58)])
  expect next_step(job) == :turn(Turn { room: 2, from: 11, to: 12 })
  expect next_step(with_seized(job, [2])) == :turn(Turn { room: 1, from: 11, to: 12 })
  expect plan_pass(with_seized(job, [2])) == [Turn { room: 1, from: 11, to: 12 }, half_close(0)]
}

test "no valve is opened to free one that's seized" {
  job = job_with([12, 11], [greedy, felt(:hot, 70, 58)])
  expect next_step(job) == :turn(Turn { room: 1, from: 11, to: 12 })
  expect next_step(with_seized(job, [0])) == :stalled
}

test "beside a lockshield that's seized shut, the rest are balanced among themselves" {
  readings = [greedy, greedy, felt(:lukewarm, 68, 46), dead]
  job = with_seized(job_with([12, 12, 12, 0], readings), [3])
  expect next_step(job) is :turn(turn) and turn.room < 2 and turn.is_closing()
  expect plan_pass(job) == [half_close(0), half_close(1)]

  // These could be more even, but a house of just these three would be left as balanced.
  near_enough = [felt(:hot, 70, 65), felt(:hot, 70, 65), felt(:hot, 70, 60)]
  expect next_step(with_seized(job_with([12, 12, 12, 0], near_enough + [dead]), [3])) == :stalled
}

test "a house with a lockshield that's seized shut isn't balanced, even if that radiator is hot" {
  expect next_step(with_seized(job_with([12, 0], [greedy, greedy]), [1])) == :stalled
}

test "the coldest radiator that's open isn't closed, though one that's seized shut is colder" {
  job = with_seized(job_with([12, 12, 0], [greedy, starved, dead]), [2])
  expect is_wise(job, half_close(0)) and not is_wise(job, half_close(1))
}
