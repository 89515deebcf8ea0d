import ./helpers { felt, half_close, job_with, with_seized }

test "a forecast agrees with one that was worked out by hand" {
  // Equal readings leave the pipes blameless, so the two share the water by their own resistances.
  // Half closing one takes it from 0.65 to 1.19, which leaves it √(0.65 / 1.19) of the other's
  // flow.
  job = job_with([12, 12], [felt(:hot, 70, 60), felt(:hot, 70, 60)])
  expect forecast(job, Turn { room: 1, from: 12, to: 6 })
    == [Shift { at: 1, now: 100, expected: 85 }, Shift { at: 0, now: 100, expected: 115 }]
}

test "a pass's forecast has every radiator, after all of its turns" {
  // As above, each of the two that are half closed gets 0.739 of the third's flow, so the fair
  // share is 0.826 of that.
  job = job_with([12, 12, 12], List.filled(3, felt(:hot, 70, 60)))
  expect shifts(job, [half_close(0), half_close(2)]).map(it => (it.now, it.expected))
    == [(100, 89), (100, 121), (100, 89)]
}

test "a radiator that's seized shut gets no share, and isn't the one that a turn would help" {
  // The other two divide 300% between them, as 1 to 0.7393, which is as in the first test.
  (hot, dead) = (felt(:hot, 70, 60), felt(:cold, 19, 18))
  job = with_seized(job_with([12, 0, 12], [hot, dead, hot]), [1])
  expect shifts(job, [half_close(2)]).map(it => (it.now, it.expected))
    == [(150, 172), (0, 0), (150, 128)]
  expect forecast(job, half_close(2)).map(it => it.at) == [2, 0]

  alone = with_seized(job_with([6, 0], [felt(:cold, 40, 19), dead]), [1])
  expect forecast(alone, Turn { room: 0, from: 6, to: 12 }).map(it => it.at) == [0]
}
