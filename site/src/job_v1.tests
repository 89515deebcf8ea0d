import ./card
import ./helpers { felt, read_all, row_of }
import ./job { Job }
import ./visit { Visit }

// The parts of a job, as version 1 wrote them.
const hot = `{"feel":"hot","flow":700,"back":600}`
const silted = `{"feel":"cold_bottom","flow":700,"back":620}`
const lukewarm = `{"feel":"lukewarm","flow":700,"back":580}`
const read_lukewarm = `{"read":{"feel":"lukewarm","flow":700,"back":580}}`
const left = `{"excused":[1,"sludge"]}`
const restarted = `"restarted"`

// A job of two rooms, of which room 0 is hot.
fn saved(
  log: [Str],
  history: Str = "",
  finding: Str = `{"read":{"feel":"cold_bottom","flow":700,"back":620}}`,
  excused: Str = `"sludge"`,
) -> Job {
  first = `{"name":"Room 0","floor":"ground","kind":"medium","valve":{"travel":12,"open":12}}`
  second = first.replace("Room 0", "Room 1")
  round = 1 + log.count(work => work == restarted)
  text = """
    \{"address":"","job":\{"rooms":[
      \{"radiator":{first},"finding":\{"read":{hot}}},
      \{"radiator":{second},"finding":{finding},"excused":{excused}}
    ],"log":[{log.join(",")}],"round":{round},"history":[{history}]}}
    """
  json.decode<Visit>(text).job
}

fn earlier(second: Str, log_size: Int) -> Text {
  "\{\"readings\":[{hot},{second}],\"log_size\":{log_size}}"
}

// Whether the card has the sludge, once room 1 has been read as lukewarm in this round.
fn stands(take job: Job) -> Bool {
  job.record(1, felt(:lukewarm, 70, 58), job.round)
  (card.write(job) else panic("no card")).to_do_words()
    .any(line => line.starts_with("Room 1: suspected of sludge"))
}

test "an old job opens with all that it had" {
  job = saved([left, restarted], history: earlier(silted, 1))
  readings = [felt(:hot, 70, 60), felt(:cold_bottom, 70, 62)]
  expect job.radiators() == row_of([12, 12]) and job.readings() == readings
  expect job.log == [:excused(1, :sludge), :restarted] and job.round == 2
  expect job.history == [Round { readings, log_size: 1 }]
  expect card.write(job)?.to_do_words()
    == ["Room 1: suspected of sludge. Flush it, and check the balance afterwards."]
}

test "an old job's sludge goes if the reading that suggested it is corrected" {
  expect not stands(saved([left]))
  expect not stands(saved([restarted, left], history: earlier(hot, 0)))
}

test "an old job's sludge stands if it came from an earlier round" {
  expect stands(saved([left, restarted], history: earlier(silted, 1)))
  expect stands(saved([left, restarted], history: earlier(silted, 1), finding: `"unread"`))
  expect stands(saved([restarted, left], history: earlier(silted, 0)))
  expect stands(saved([restarted, left]))
}

// Version 1 dropped the sludge from its room at any reading without the sign, but not from the log.
fn is_restored(log: [Str], history: [Text], finding: Str = read_lukewarm) -> Bool {
  saved(log, history: history.join(","), finding: finding, excused: "null").rooms[1]
    .has_sludge_left()
}

test "sludge that had fallen off an old job's card is put back" {
  expect is_restored([left, restarted], [earlier(silted, 1)])
  expect is_restored([left, restarted, restarted], [earlier(silted, 1), earlier(lukewarm, 2)])
  expect is_restored([restarted, left], [earlier(silted, 0)])
}

test "an old job's sludge isn't put back if it was corrected, flushed, read as hot or is owed" {
  flushed = `{"mended":[1,"sludge"]}`
  expect not is_restored([], [])
  expect not is_restored([left], [])
  expect not is_restored([left, restarted], [earlier(lukewarm, 1)])
  expect not is_restored([flushed, left], [earlier(silted, 0)])
  expect not is_restored([left, restarted, flushed], [earlier(silted, 1), earlier(silted, 2)])
  expect not is_restored([left, restarted, restarted], [earlier(silted, 1), earlier(hot, 2)])
  expect not is_restored([left, restarted], [earlier(silted, 1)], finding: "\{\"read\":{hot}}")
  expect not is_restored([left, restarted], [earlier(silted, 1)], finding: `{"owed":"sludge"}`)
}
