import json
import ./draft { Draft }
import ./helpers { felt, half_close, job_with, three_greedy }
import ./valve { Quarters }

const noon = Moment.from_ms(43_200_000)

test "the wait runs from the last adjustment, and not from a look or a refusal" {
  airy = felt(:cold_top, 70, 60)
  var visit = Visit("", job_with([12, 12], [airy, airy]))
  expect visit.minutes_to_settle(noon) == 0
  visit.enter(:mended(0, :air), noon)
  visit.enter(:excused(1, :air), noon + 2m)
  expect visit.enter(:mended(1, :air), noon + 3m) fails job.Refusal.no_such_fault
  expect [0s, 4m, 9m + 59s, 10m, 24h].map(it => visit.minutes_to_settle(noon + it))
    == [10, 6, 1, 0, 0]

  // A clock that has been put back doesn't make it any longer.
  expect visit.minutes_to_settle(noon - 1h) == 10
}

fn in_a_pass(settings: [Quarters] = [12, 12, 12, 12]) -> Visit {
  var visit = Visit("", job_with(settings, three_greedy()))
  visit.enter(:pass_started(visit.plan() else panic("no pass is offered")), noon)
  visit
}

fn Visit.shown(self) -> Pass { @pass else panic("there's no pass") }

test "each turn of a pass goes in at once, and the wait runs from the last that was made" {
  var visit = in_a_pass()
  expect visit.job.is_all_read() and visit.minutes_to_settle(noon) == 0
  visit.enter(:pass_turned(visit.shown()), noon)
  expect visit.job.is_all_unread() and visit.shown().next_turn() == half_close(1)
  visit.enter(:pass_turned(visit.shown()), noon + 3m)
  visit.enter(:pass_skipped(visit.shown()), noon + 5m)
  expect visit.pass is none and visit.minutes_to_settle(noon + 5m) == 8
  expect visit.job.log == [:turned(half_close(0)), :turned(half_close(1))]
}

test "skipping an opening drops the closing that needed it, and nothing brings that back" {
  var visit = in_a_pass([12, 12, 8, 6])
  expect visit.shown().turns.map(turn => turn.room) == [3, 0, 1, 2]
  visit.enter(:pass_skipped(visit.shown()), noon)
  expect visit.dropped == [half_close(1)]
  visit.enter(:pass_skipped(visit.shown()), noon)
  expect visit.shown().turns == [half_close(2, from: 8)] and visit.dropped.is_empty()
}

test "any other entry ends a pass, even the very turn that it offers" {
  var visit = in_a_pass()
  same_reading = Draft(visit.job, 3).finish()
  visit.enter(each(Entry.turned(half_close(0)), :reading(same_reading), :restarted), noon)
  expect visit.pass is none
}

test "a press that was meant for the pass as it used to be is refused" {
  var visit = in_a_pass()
  stale = visit.shown()
  visit.enter(each(Entry.pass_turned(stale), :pass_skipped(stale), :pass_ended(stale)), noon)

  // A new pass from the same readings has the same turns, but it isn't the one that was shown.
  if each(false, true) and visit.plan() is some(plan) { visit.enter(:pass_started(plan), noon) }
  for entry in [
    Entry.pass_started(stale),
    :pass_turned(stale),
    :pass_skipped(stale),
    :pass_seized(stale),
    :pass_ended(stale),
  ] {
    expect visit.enter(entry, noon) fails Refusal.out_of_date
  }
}

test "a plan isn't started once a reading has been corrected to change it" {
  var visit = Visit("", job_with([12, 12, 12, 12], three_greedy()))
  plan = visit.plan() else panic("no pass is offered")
  var draft = Draft(visit.job, 0)
  draft.fill(felt(:lukewarm, 68, 40))
  visit.enter(:reading(draft.finish()), noon)
  expect visit.enter(:pass_started(plan), noon) fails Refusal.out_of_date
}

test "a saved pass reads back, unless the job would refuse one of its turns" {
  var visit = in_a_pass([12, 8, 8, 6])
  visit.enter(:pass_skipped(visit.shown()), noon)
  saved = json.encode(visit)
  expect json.try_decode<Visit>(saved) == visit
  (sound, damaged) = each(
    (`"room":2`, `"room":4`),
    (`"room":2,"from":8`, `"room":1,"from":4`),
    (`"room":1,"from":8`, `"room":0,"from":12`),
    (`"is_seized":false`, `"is_seized":true`),
    (`"dropped":[{"room":0`, `"dropped":[{"room":4`),
  )

  expect json.try_decode<Visit>(saved.replace(sound, damaged)) is none
}

test "a mark starts no wait, and is refused at another setting or during a pass" {
  var visit = Visit("", job_with([12, 12, 12, 12], three_greedy()))
  plan = visit.plan() else panic("no pass is offered")
  expect visit.enter(:seized(2, 6), noon) fails Refusal.out_of_date
  visit.enter(:seized(2, 12), noon)
  expect visit.job.seized() == [2] and visit.adjusted_at is none
  expect visit.enter(:pass_started(plan), noon) fails Refusal.out_of_date
  var going_round = in_a_pass()
  expect going_round.enter(:seized(2, 12), noon) fails Refusal.out_of_date
}
