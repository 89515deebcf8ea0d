test "a temperature may be whole, or have a point or a comma" {
  expect parse(:hot, " 68 ", "57,5") == Reading { feel: :hot, flow: 680, back: 575 }
  expect parse(:cold, "19.5", "19.5").drop() == 0
}

test "a temperature that no pipe could have is refused" {
  text = each("", "warm", "-1", "100.1", "685", "6.55")
  expect parse(:hot, text, "50") fails Mistake.bad_flow
  expect parse(:hot, "70", text) fails Mistake.bad_return
}

test "a reading has to agree with itself" {
  expect parse(none, "70", "60") fails Mistake.no_feel
  expect parse(:hot, "60", "60.1") fails Mistake.swapped
  expect parse(:hot, "29.9", "20") fails Mistake.hot_with_cold_pipes
}

test "a temperature reads back as it's written" (flow: Tenths) {
  expect parse(:cold, degrees(flow), "0").flow == flow
}

test "the spread compares drops, and not temperatures" {
  expect spread([parse(:hot, "70", "65"), parse(:hot, "50", "38"), parse(:hot, "72", "64")]) == 70
  expect spread([]) == 0
}

test "any reading is taken, unless it's hot all over with a pipe that's too cold" (
  reading: Reading,
) {
  taken = parse(reading.feel, degrees(reading.flow), degrees(reading.back)) catch _ {
    expect reading.feel == :hot and (reading.flow < 300 or reading.back < 180)
    return
  }

  expect taken == reading
}
