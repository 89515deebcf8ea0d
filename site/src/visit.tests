import ./helpers { felt, job_with }

const noon = Moment.from_ms(43_200_000)

test "the wait runs from the last adjustment, and not from a look or a refusal" {
  airy = felt(:cold_top, 70, 60)
  var visit = Visit { address: "", job: job_with([12, 12], [airy, airy]) }
  expect visit.minutes_to_settle(noon) == 0
  visit.enter(:mended(0, :air), noon)
  visit.enter(:excused(1, :air), noon + 2m)
  expect visit.enter(:mended(1, :air), noon + 3m) fails job.Refusal.no_such_fault
  expect [0s, 4m, 9m + 59s, 10m, 24h].map(it => visit.minutes_to_settle(noon + it))
    == [10, 6, 1, 0, 0]

  // A clock that has been put back doesn't make it any longer.
  expect visit.minutes_to_settle(noon - 1h) == 10
}
