import ./helpers { felt, job_with }

test "a forecast agrees with one that was worked out by hand" {
  // Equal readings leave the pipes blameless, so the two share the water by their own resistances.
  // Half closing one takes it from 0.65 to 1.19, which leaves it √(0.65 / 1.19) of the other's
  // flow.
  job = job_with([12, 12], [felt(:hot, 70, 60), felt(:hot, 70, 60)])
  expect forecast(job, Turn { room: 1, from: 12, to: 6 })
    == [Shift { at: 1, now: 100, expected: 85 }, Shift { at: 0, now: 100, expected: 115 }]
}
