import ./advice
import ./card
import ./helpers { felt, job_with, row_of, three_greedy }
import ./visit { Entry, Visit }

// The parts of a JobV1, as it was written.
const hot = `{"feel":"hot","flow":700,"back":600}`
const silted = `{"feel":"cold_bottom","flow":700,"back":620}`
const lukewarm = `{"feel":"lukewarm","flow":700,"back":580}`
const read_lukewarm = `{"read":{"feel":"lukewarm","flow":700,"back":580}}`
const left = `{"excused":[1,"sludge"]}`
const restarted = `"restarted"`

// A job of two rooms, of which room 0 is hot.
fn saved(
  log: [Str],
  history: Str = "",
  finding: Str = `{"read":{"feel":"cold_bottom","flow":700,"back":620}}`,
  excused: Str = `"sludge"`,
) -> Job {
  first = `{"name":"Room 0","floor":"ground","kind":"medium","valve":{"travel":12,"open":12}}`
  second = first.replace("Room 0", "Room 1")
  round = 1 + log.count(work => work == restarted)
  text = """
    \{"address":"","job":\{"rooms":[
      \{"radiator":{first},"finding":\{"read":{hot}}},
      \{"radiator":{second},"finding":{finding},"excused":{excused}}
    ],"log":[{log.join(",")}],"round":{round},"history":[{history}]}}
    """
  json.decode<Visit>(text).job
}

fn earlier(second: Str, log_size: Int) -> Text {
  "\{\"readings\":[{hot},{second}],\"log_size\":{log_size}}"
}

// Whether the card has the sludge, once room 1 has been read as lukewarm in this round.
fn stands(take job: Job) -> Bool {
  job.record(1, felt(:lukewarm, 70, 58), job.round)
  (card.write(job) else panic("no card")).to_do_words()
    .any(line => line.starts_with("Room 1: suspected of sludge"))
}

test "an old job opens with all that it had" {
  job = saved([left, restarted], history: earlier(silted, 1))
  readings = [felt(:hot, 70, 60), felt(:cold_bottom, 70, 62)]
  expect job.radiators() == row_of([12, 12]) and job.readings() == readings
  expect job.log == [:excused(1, :sludge), :restarted] and job.round == 2
  expect job.history == [Round { readings, log_size: 1 }]
  expect card.write(job)?.to_do_words()
    == ["Room 1: suspected of sludge. Flush it, and check the balance afterwards."]
}

test "an old job's sludge goes if the reading that suggested it is corrected" {
  expect not stands(saved([left]))
  expect not stands(saved([restarted, left], history: earlier(hot, 0)))
}

test "an old job's sludge stands if it came from an earlier round" {
  expect stands(saved([left, restarted], history: earlier(silted, 1)))
  expect stands(saved([left, restarted], history: earlier(silted, 1), finding: `"unread"`))
  expect stands(saved([restarted, left], history: earlier(silted, 0)))
  expect stands(saved([restarted, left]))
}

// A JobV1 dropped the sludge from its room at any reading without the sign, but not from the log.
fn is_restored(log: [Str], history: [Text], finding: Str = read_lukewarm) -> Bool {
  saved(log, history: history.join(","), finding: finding, excused: "null").rooms[1]
    .has_sludge_left()
}

test "sludge that had fallen off an old job's card is put back" {
  expect is_restored([left, restarted], [earlier(silted, 1)])
  expect is_restored([left, restarted, restarted], [earlier(silted, 1), earlier(lukewarm, 2)])
  expect is_restored([restarted, left], [earlier(silted, 0)])
}

test "an old job's sludge isn't put back if it was corrected, flushed, read as hot or is owed" {
  flushed = `{"mended":[1,"sludge"]}`
  expect not is_restored([], [])
  expect not is_restored([left], [])
  expect not is_restored([left, restarted], [earlier(lukewarm, 1)])
  expect not is_restored([flushed, left], [earlier(silted, 0)])
  expect not is_restored([left, restarted, flushed], [earlier(silted, 1), earlier(silted, 2)])
  expect not is_restored([left, restarted, restarted], [earlier(silted, 1), earlier(hot, 2)])
  expect not is_restored([left, restarted], [earlier(silted, 1)], finding: "\{\"read\":{hot}}")
  expect not is_restored([left, restarted], [earlier(silted, 1)], finding: `{"owed":"sludge"}`)
}

const noon = Moment.from_ms(43_200_000)

// As the last version without marks wrote it.
const saved_in_a_pass: List<Text> = [
  `{"address":"","job":{"stet_version":2,"rooms":[`,
  `{"radiator":{"name":"Room 0","floor":"ground","kind":"medium",`,
  `"valve":{"travel":12,"open":6}},"finding":"unread"},`,
  `{"radiator":{"name":"Room 1","floor":"ground","kind":"medium",`,
  `"valve":{"travel":12,"open":12}},"finding":"unread"},`,
  `{"radiator":{"name":"Room 2","floor":"ground","kind":"medium",`,
  `"valve":{"travel":12,"open":12}},"finding":"unread"},`,
  `{"radiator":{"name":"Room 3","floor":"ground","kind":"medium",`,
  `"valve":{"travel":12,"open":12}},"finding":"unread"}],`,
  `"log":[{"turned":{"room":0,"from":12,"to":6}}],"round":2,"history":[{"readings":[`,
  `{"feel":"hot","flow":700,"back":660},{"feel":"hot","flow":700,"back":660},`,
  `{"feel":"hot","flow":700,"back":650},{"feel":"lukewarm","flow":680,"back":460}],`,
  `"log_size":0}]},"adjusted_at":"1970-01-01T12:00:00.000Z","pass":{"round":1,"number":1,`,
  `"turns":[{"room":1,"from":12,"to":6},{"room":2,"from":12,"to":6}],"made":1},`,
  `"passes_started":1,"dropped":[]}`,
]

test "a visit that was saved in a pass, before there were marks, opens whole" {
  var visit = Visit("", job_with([12, 12, 12, 12], three_greedy()))
  plan = visit.plan() else panic("no pass is offered")
  for entry in [Entry.pass_started(plan), :pass_turned(plan)] { visit.enter(entry, noon) }
  expect json.decode<Visit>(saved_in_a_pass.join("")) == visit
}

// As the last version with one look for each radiator wrote it. Only water came out of Room 3.
const saved_beside_a_cold_pipe: List<Text> = [
  `{"address":"4 Mill Lane","job":{"stet_version":2,"rooms":[`,
  `{"radiator":{"name":"Room 0","floor":"ground","kind":"medium",`,
  `"valve":{"travel":12,"open":12}},"finding":{"read":{"feel":"hot","flow":700,"back":660}}},`,
  `{"radiator":{"name":"Room 1","floor":"ground","kind":"medium",`,
  `"valve":{"travel":12,"open":12}},"finding":{"read":{"feel":"hot","flow":700,"back":660}}},`,
  `{"radiator":{"name":"Room 2","floor":"ground","kind":"medium",`,
  `"valve":{"travel":12,"open":12}},"finding":{"read":{"feel":"hot","flow":700,"back":650}},`,
  `"sludge":"standing","is_seized":true},`,
  `{"radiator":{"name":"Room 3","floor":"ground","kind":"medium",`,
  `"valve":{"travel":12,"open":12}},"finding":{"read":{"feel":"cold_top","flow":220,"back":190}},`,
  `"excused":"air"}],"log":[{"excused":[3,"air"]}],"round":1,"history":[]},`,
  `"read_at":"1970-01-01T12:00:00.000Z","pass":{"round":1,"number":1,`,
  `"turns":[{"room":0,"from":12,"to":6},{"room":1,"from":12,"to":6}],"made":0},`,
  `"passes_started":1,"dropped":[]}`,
]

test "a pass that was saved beside a valve that wasn't looked at ends, and the job opens whole" {
  visit = json.decode<Visit>(saved_beside_a_cold_pipe.join(""))
  expect visit.pass is none and advice.next_step(visit.job) == :mend(3, :stuck)
  expect visit.job.readings() == three_greedy()[..3] + [felt(:cold_top, 22, 19)]
  expect visit.job.rooms[3].excused == [:air] and visit.job.log == [:excused(3, :air)]
  expect visit.job.seized() == [2] and visit.job.rooms[2].sludge == :standing
  expect visit.address == "4 Mill Lane" and visit.read_at == noon and visit.passes_started == 1
}
