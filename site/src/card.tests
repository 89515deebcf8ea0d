import ./helpers { excuse_all, felt, job_with, read_all, row_of, with_seized }
import ./job { Turn }
import ./reading { Feel }

const hot = Reading { feel: :hot, flow: 700, back: 600 }

const slow_pump =
  "Every radiator drops by over 20 °C. Try a higher pump speed, and read them again."

test "there's no card until every radiator is read and every fault is seen to" {
  expect write(job_with([12, 12], [hot])) is none
  expect write(job_with([12, 12], [hot, felt(:cold_top, 70, 60)])) is none
  expect write(job_with([12, 12], [hot, hot]))?.verdict == :balanced
  expect write(job_with([12, 12], [hot, felt(:lukewarm, 66, 40)]))?.verdict == :unfinished
}

test "the card has the last setting, the first, the repairs and what's left" {
  silted = felt(:cold_bottom, 70, 63)
  var job = job_with([10, 12], [felt(:cold_top, 70, 60), silted])
  job.mend(0, :air)
  job.excuse(1, :sludge)
  read_all(edit job, [hot, silted])
  job.turn(Turn { room: 0, from: 10, to: 5 })
  job.turn(Turn { room: 0, from: 5, to: 3 })
  read_all(edit job, [hot, silted])
  card = write(job) else panic("no card")
  expect card.rows.map(row => row.as_found.open) == [10, 12]
  expect card.text("4 Mill Lane") == """
    4 Mill Lane
    The house is balanced. The temperature drops differ by up to 3.0 °C.

    Room 0: ¾ turn open (drop 10.0 °C)
    Room 1: fully open (drop 7.0 °C)

    Repairs
    Room 0: bled.

    Still to do
    Room 1: suspected of sludge. Flush it, and check the balance afterwards.

    To restore a setting, shut the lockshield clockwise, and then open it by the turns shown.
    """
}

test "a house that can't be balanced names its coolest radiator" {
  card = write(job_with([1, 12], [hot, felt(:lukewarm, 66, 40)])) else panic("no card")
  expect card.verdict == :stalled
  expect card.to_do.size == 1
    and card.to_do_words()[0]
      .starts_with("Room 1: the coolest radiator, with its return at 40.0 °C.")
}

test "a house that's evenly short of water is sent to the pump" {
  slow = felt(:lukewarm, 70, 45)
  expect write(job_with([12, 12], [slow, slow]))?.to_do_words() == [slow_pump]
}

test "air and a stuck valve that weren't found are each listed in their own words" {
  (airy, dead) = (felt(:cold_top, 70, 60), felt(:cold, 20, 19))
  var job = job_with([12, 12, 12], [hot, airy, dead])
  if each(false, true) { job.restart() }
  job.excuse(1, :air)
  job.excuse(2, :stuck)
  read_all(edit job, [hot, airy, dead])
  expect (write(job) else panic("no card")).to_do_words()[..2] == [
    "Room 1: still cold at the top, though no air came out. It may be silted up.",
    "Room 2: still gets next to no water, though its valve is free. Look for an airlock or a blockage.",
  ]

  job.restart()
  read_all(edit job, [hot, hot, hot])
  expect write(job)?.to_do == []
}

test "a repair that was made twice is listed twice, and a look isn't a repair" {
  airy = felt(:cold_top, 70, 60)
  var job = job_with([12, 12, 12], [airy, airy, felt(:cold, 20, 19)])
  job.excuse(0, :air)
  job.mend(2, :stuck)
  job.mend(1, :air)
  read_all(edit job, [hot, airy, hot])
  job.mend(1, :air)
  read_all(edit job, [hot, hot, hot])
  expect write(job)?.repairs == ["Room 2: valve freed.", "Room 1: bled.", "Room 1: bled."]
}

test "the pump is blamed only if every drop is over twenty degrees" {
  (slow, edge) = (Reading { feel: :lukewarm, flow: 700, back: 499 }, felt(:lukewarm, 70, 50))
  expect write(job_with([12, 12], [slow, slow]))?.to_do.size == 1
  expect write(job_with([12, 12], [slow, edge]))?.to_do == []
}

test "the copied text has every line of any card" (card: Card) {
  text = card.text("4 Mill Lane")
  expect card.rows.all(row => text.contains("\n{row.name}: {row.valve.setting()} (drop "))
  expect card.repairs.is_empty() or text.contains("\nRepairs\n{card.repairs.join("\n")}\n\n")
  expect card.to_do.is_empty()
    or text.contains("\nStill to do\n{card.to_do_words().join("\n")}\n\n")
}

const free_it = "Free or replace the lockshield, and don't force it."

test "each seized lockshield has a line with its setting, even in a balanced house" {
  var job = job_with([12, 6, 12], [hot, hot, hot])
  for at in [1, 0, 1] { job.seize(at) }
  expect write(job)?.verdict == :balanced
  expect write(job)?.to_do_words() == [
    "Room 0: lockshield seized, fully open. {free_it}",
    "Room 1: lockshield seized, 1½ turns open. {free_it}",
  ]
}

test "a seized lockshield doesn't stand in for the doubt about a cold bottom" {
  var job = job_with([12, 12], [hot, felt(:cold_bottom, 70, 40)])
  job.seize(1)
  expect write(job)?.to_do_words() == [
    "Room 1: cold at the bottom. It may be short of water, or have sludge in it.",
    "Room 1: lockshield seized, fully open. {free_it}",
  ]
}

test "beside a lockshield that's seized shut, the hints go by the other radiators" {
  (slow, dead) = (felt(:lukewarm, 70, 45), felt(:cold, 19, 18))
  (rest, hints): (List<Reading>, List<Text>) = each(
    ([hot, hot], []),
    ([slow, slow], [slow_pump]),
    (
      [hot, slow],
      [
        "Room 1: the coolest radiator, with its return at 45.0 °C. If the room is still cold, check its pipes for a restriction.",
      ],
    ),
  )

  card = write(with_seized(job_with([1, 12, 0], rest + [dead]), [2])) else panic("no card")
  expect card.verdict == :stalled
  expect card.to_do_words() == ["Room 2: lockshield seized shut. {free_it}"] + hints
}

type Setting = shut | half | full

// The card for a house in which every fault was looked for and none was found.
fn card_of(rooms: [(Setting, Reading, Bool)]) -> Card? {
  var job = Job(row_of(rooms.map(room => 6 * Int(room.0)))) catch _ { return none }
  read_all(edit job, rooms.map(room => room.1))
  for at, room in rooms {
    if room.2 { job.seize(at) }
  }

  excuse_all(edit job)
  write(job)
}

test "any card that says to turn a lockshield excepts a seized one, and blames the pump last" (
  rooms: List<(Setting, Reading, Bool)>,
) {
  lines = (card_of(rooms) else return).text("").lines()
  for line in lines.filter(it => it.contains(", open ") or it.contains(", shut ")) {
    expect line.contains("seized") == rooms.any(room => room.2)
  }

  if lines.find(slow_pump) is some(at) { expect lines[at + 1] == "" }
}

test "any card says how a radiator feels just as the fitter did" (
  rooms: List<(Setting, Reading, Bool)>,
) {
  lines = (card_of(rooms) else return).to_do_words()
  for at, room in rooms {
    for feel in Feel.all {
      is_said =
        lines.any(it => it.starts_with("Room {at}:") and it.contains(feel.label.lower_ascii()))
      expect feel == room.1.feel or not is_said
    }
  }
}
