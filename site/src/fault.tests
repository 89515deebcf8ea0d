import ./helpers { felt }
import ./reading { Feel }

fn found(feel: Feel, flow: Int, back: Int) -> List<Fault> {
  diagnose(Reading { feel, flow: flow * 10, back: back * 10 }, [], true)
}

test "a cold top means air, whatever the pipes read" {
  expect found(:cold_top, 70, 64) == [:air]
  expect found(:cold_top, 55, 30) == [:air]
}

test "a cold top with a cold flow pipe may be a stuck valve too, unless it's turned off" {
  expect found(:cold_top, 29, 25) == [:air, :stuck] and found(:cold_top, 30, 25) == [:air]
  expect diagnose(felt(:cold_top, 29, 25), [], false) == [:air]
}

test "by itself, a cold bottom is sludge only while the return pipe stays hot" {
  expect found(:cold_bottom, 69, 52) == [:sludge]
  expect found(:cold_bottom, 69, 51) == []
}

test "a cold bottom is compared only with radiators that are hot, and only if it's fed" {
  silted = felt(:cold_bottom, 70, 45)
  expect diagnose(silted, [felt(:hot, 70, 60), felt(:hot, 70, 50)], true) == [:sludge]
  expect diagnose(silted, [felt(:hot, 70, 35)], true) == [:sludge]
  expect diagnose(silted, [felt(:hot, 70, 51), felt(:lukewarm, 70, 45), silted], true) == []
  expect diagnose(felt(:cold_bottom, 30, 28), [felt(:hot, 40, 30)], true) == [:sludge]
  expect diagnose(felt(:cold_bottom, 29, 28), [felt(:hot, 40, 30)], true) == [:stuck]
}

test "a cold radiator has a stuck valve, unless water is passing through it" {
  expect found(:cold, 20, 19) == [:stuck]
  expect found(:cold, 60, 22) == [:stuck]
  expect found(:lukewarm, 29, 20) == [:stuck]
  expect found(:cold, 70, 67) == [:air]
}

test "a radiator that's only short of water has no fault" {
  expect found(:lukewarm, 55, 28) == []
  expect found(:hot, 70, 50) == []
}

test "a radiator that's turned off isn't stuck" {
  expect diagnose(Reading { feel: :cold, flow: 190, back: 190 }, [], false) == []
}
