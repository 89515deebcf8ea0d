import ./helpers { row_of }

test "a real job takes no readings from the practice house" {
  var house = House { survey: Survey.of("", row_of([12, 12])) }
  house.begin_job()
  expect house.enter(:practice_readings, 1, Moment.from_ms(0)) fails Refusal.not_allowed
}
