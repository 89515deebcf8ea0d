import ./helpers { felt, job_with, read_all, row_of }

const hot = Reading { feel: :hot, flow: 700, back: 620 }
const airy = Reading { feel: :cold_top, flow: 700, back: 650 }
const dead = Reading { feel: :cold, flow: 200, back: 190 }
const close_first = Turn { room: 0, from: 12, to: 6 }

test "a job needs two radiators, and one of them open" {
  expect Job(row_of([12])) fails Refusal.too_few_radiators
  expect Job(row_of([0, 0])) fails Refusal.all_shut
  expect Job(row_of([0, 1])).rooms.size == 2
}

test "a turn sends the readings to the history, and one that was begun before it is refused" {
  var job = job_with([12, 12], [hot, felt(:lukewarm, 60, 30)])
  job.turn(close_first)
  expect job.valve(0).open == 6 and job.readings().is_empty()
  expect job.history == [Round { readings: [hot, felt(:lukewarm, 60, 30)], log_size: 0 }]
  expect job.record(0, hot, 1) fails Refusal.out_of_date
  expect job.turn(close_first) fails Refusal.not_allowed
}

test "a turn stays within the travel, and leaves a way round" {
  var job = job_with([12, 12], [hot, hot])
  for to in [0, 12, 13] {
    expect job.turn(Turn { ..close_first, to }) fails Refusal.not_allowed
  }

  job.turn(close_first)
  expect job.turn(Turn { room: 1, from: 12, to: 11 }) fails Refusal.not_allowed
}

test "a radiator with no air in it is blocked only while its flow pipe is under thirty degrees" {
  flow = each(299, 300)
  var job = job_with([10, 12], [hot, Reading { feel: :cold_top, flow, back: 250 }])
  job.excuse(1, :air)
  expect job.allows(Turn { room: 0, from: 10, to: 9 }) == (flow == 300)
  if flow < 300 { job.excuse(1, :stuck) }
  job.turn(Turn { room: 0, from: 10, to: 11 })
  expect job.allows(Turn { room: 0, from: 11, to: 9 }) == (flow == 300)
}

test "a radiator that's cold behind a shut lockshield isn't blocked, even once that's opened" {
  var job = job_with([12, 0], [hot, dead])
  expect not job.is_blocked(1)
  job.turn(Turn { room: 1, from: 0, to: 12 })
  expect not job.is_blocked(1) and job.allows(close_first)
}

test "a blocked radiator's own lockshield is closed only beside a clear path" {
  first = each(12, 11)
  var job = job_with([first, 12, 12], [hot, dead, dead])
  for at in 1..3 { job.excuse(at, :stuck) }
  expect job.allows(Turn { room: 1, from: 12, to: 6 }) == (first == 12)
}

test "a slip can be put right straight after a turn, but not halfway through a round" {
  var job = job_with([12, 12], [hot, hot])
  job.turn(close_first)
  job.turn(Turn { room: 0, from: 6, to: 7 })
  expect job.history.size == 1
  read_all(edit job, [hot])
  expect not job.may_balance()
  expect job.turn(Turn { room: 0, from: 7, to: 8 }) fails Refusal.not_ready_to_balance
}

test "only a turn may be followed by another with no readings between" {
  var job = job_with([12, 12], [])
  expect job.turn(close_first) fails Refusal.not_ready_to_balance
  read_all(edit job, [hot, hot])
  job.turn(close_first)
  job.restart()
  expect job.turn(Turn { room: 0, from: 6, to: 7 }) fails Refusal.not_ready_to_balance
}

test "mending one fault doesn't lose another, and nor does a new reading" {
  var job = job_with([12, 12, 12], [hot, airy, dead])
  expect job.turn(close_first) fails Refusal.not_ready_to_balance
  job.mend(1, :air)
  expect job.mend(1, :air) fails Refusal.no_such_fault
  expect job.record(2, hot, job.round) fails Refusal.fault_first
  job.restart()
  expect job.suspicion(2) == :stuck
  job.mend(2, :stuck)
  expect not job.may_balance()
  read_all(edit job, [hot, hot, hot])
  expect job.may_balance()
}

test "a fault that was looked into stays excused until its signs have gone" {
  var job = job_with([12, 12, 12], [hot, dead, hot])
  job.excuse(1, :stuck)
  job.turn(close_first)
  read_all(edit job, [hot, dead])
  expect job.suspicion(1) is none
  job.restart()
  read_all(edit job, [hot, hot])
  job.restart()
  read_all(edit job, [hot, dead])
  expect job.suspicion(1) == :stuck
}

test "no valve is blamed while the boiler is off, or while its lockshield is shut" {
  cold_house = job_with([12, 12], [dead, dead])
  expect not cold_house.has_suspicion() and not cold_house.may_balance()
  expect not job_with([12, 0], [hot, dead]).has_suspicion()
}

test "a saved job reads back, unless it breaks a rule" {
  var job = job_with([12, 12, 0], [hot, airy, dead])
  job.restart()
  saved = json.encode(job)
  expect json.try_decode<Job>(saved) == job
  expect json.try_decode<Job>(saved.replace(`"open":12`, `"open":13`)) is none
  expect json.try_decode<Job>(saved.replace(`"open":12`, `"open":0`)) is none
}

test "correcting a reading takes back the sludge that it suggested, but only in its own round" {
  var job = job_with([12, 12], [hot, felt(:cold_bottom, 70, 62)])
  job.excuse(1, :sludge)
  read_all(edit job, [hot, felt(:cold_bottom, 70, 63)])
  expect job.rooms[1].has_sludge_left() and not job.has_suspicion()
  is_later = each(false, true)
  if is_later {
    job.turn(close_first)
    read_all(edit job, [hot, felt(:cold_bottom, 70, 63)])
  }

  read_all(edit job, [hot, felt(:lukewarm, 70, 63)])
  expect job.rooms[1].has_sludge_left() == is_later
}

test "a hot reading that's corrected doesn't lose sludge that was left" {
  var job = job_with([12, 12], [hot, felt(:cold_bottom, 70, 62)])
  job.excuse(1, :sludge)
  job.restart()
  read_all(edit job, [hot, hot])
  expect not job.rooms[1].has_sludge_left()
  read_all(edit job, [hot, felt(:lukewarm, 70, 62)])
  expect job.rooms[1].has_sludge_left()
}

test "correcting the hot radiator takes back the suspicion, but not sludge that's been left" {
  var job = job_with([12, 12], [felt(:hot, 70, 50), felt(:cold_bottom, 70, 45)])
  expect job.suspicion(1) == :sludge
  is_left = each(false, true)
  if is_left { job.excuse(1, :sludge) }
  read_all(edit job, [hot])
  expect job.suspicion(1) is none and job.rooms[1].has_sludge_left() == is_left
}

test "flushing sludge that was left doesn't lose air in that radiator, or ask about it again" {
  var job = job_with([12, 12], [hot, felt(:cold_bottom, 70, 62)])
  job.excuse(1, :sludge)
  job.restart()
  read_all(edit job, [hot, airy])
  has_looked = each(false, true)
  if has_looked { job.excuse(1, :air) }
  job.mend(1, :sludge)
  expect job.readings().is_empty() and not job.rooms[1].has_sludge_left()
  expect job.mend(1, :sludge) fails Refusal.no_such_fault
  if has_looked { read_all(edit job, [hot, airy]) }
  expect job.suspicion(1) == if has_looked { none } else { some(Fault.air) }
}

test "a look for air doesn't pass over a stuck valve, however the radiator then feels" {
  var job = job_with([12, 12], [hot, airy])
  job.excuse(1, :air)
  if each(false, true) { job.restart() }
  read_all(edit job, [hot, each(dead, felt(:lukewarm, 29, 25), felt(:cold_bottom, 29, 25))])
  expect job.suspicion(1) == :stuck
  expect job.turn(close_first) fails Refusal.not_ready_to_balance
}

test "each of two looks counts for as long as its own sign lasts" {
  dry = felt(:cold_top, 22, 19)
  var job = job_with([12, 12], [hot, dry])
  for fault in [Fault.air, :stuck] { job.excuse(1, fault) }
  (between, asked): (Reading, Fault?) = each((dry, none), (dead, :air), (airy, :stuck), (hot, :air))
  for reading in [between, dry] {
    expect not job.has_suspicion()
    job.restart()
    read_all(edit job, [hot, reading])
  }

  expect job.suspicion(1) == asked
}

test "a valve is suspected at the next reading, if the look for air came after an adjustment" {
  dry = felt(:cold_top, 22, 19)
  var job = job_with([12, 12], [hot, dry])
  job.restart()
  job.excuse(1, :air)
  read_all(edit job, [hot, dry])
  expect job.suspicion(1) == :stuck
}

test "a look at a valve doesn't pass over air" {
  var job = job_with([12, 12], [hot, dead])
  job.excuse(1, :stuck)
  if each(false, true) { job.restart() }
  read_all(edit job, [hot, each(airy, felt(:cold, 70, 67))])
  expect job.suspicion(1) == :air
}

test "a mark of seized lasts through readings, repairs and other turns, until its own turn" {
  var job = job_with([12, 12, 12], [hot, airy, hot])
  for at in 0..2 { job.seize(at) }
  expect job.readings() == [hot, airy, hot] and job.suspicion(1) == :air
  job.mend(1, :air)
  job.restart()
  read_all(edit job, [hot, hot, hot])
  job.turn(Turn { ..close_first, room: 2 })
  expect job.turn(Turn { ..close_first, to: 0 }) fails Refusal.not_allowed
  expect json.decode<Job>(json.encode(job)).seized() == [0, 1]
  job.turn(close_first)
  expect job.seized() == [1]
}

test "a mark between two turns doesn't stop the second, or hide a blockage" {
  var job = job_with([12, 12, 12], [hot, hot, felt(:cold_top, 29, 25)])
  for fault in [Fault.air, :stuck] { job.excuse(2, fault) }
  job.turn(close_first)
  job.seize(1)
  expect job.may_balance() and job.blockages() == [false, false, true]
}
