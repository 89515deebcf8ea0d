// Follows the advice in made-up houses where some lockshields won't turn, which the fitter finds
// out only on trying them.
import random
import ./advice
import ./card
import ./draft { Draft }
import ./helpers { made_up_house, read_all }
import ./job { Job, Turn }
import ./overview
import ./plumbing { Plumbing }
import ./radiator { Radiator }
import ./reading { Reading, spread }
import ./visit { Entry, Visit }

const houses = 200
const now = Moment.from_ms(0)

// `marked` is the fitter's own note of the lockshields that the page has been told about.
type Fitter {
  visit: Visit,
  plumbing: Plumbing,
  wont_turn: List<Bool>,
  marked: List<Size> = [],
  turns: Int = 0,
}

// One lockshield in four won't turn, and some of those are shut.
fn old_house(seed: Int) -> Fitter {
  (house, plumbing) = made_up_house(seed)
  var rng = random.stream(seed, 5), radiators = house.radiators(), wont_turn = List<Bool>()
  for at, edit radiator in radiators {
    wont_turn.push(rng.chance(0.25))
    if at > 0 and wont_turn[at] and rng.chance(0.3) { radiator.valve.open = 0 }
  }

  var job = Job(radiators)
  plumbing.read_all(edit job)
  Fitter { visit: Visit("", job), plumbing, wont_turn }
}

fn Fitter.try_turn(edit self, turn: Turn, done: Entry, seized: Entry) {
  expect not @marked.has(turn.room)
  if @wont_turn[turn.room] {
    @marked.push(turn.room)
    @visit.enter(seized, now)
  } else {
    @turns += 1
    @visit.enter(done, now)
  }
}

fn Fitter.follow(edit self, takes_passes: Bool) {
  loop {
    if takes_passes and @visit.plan() is some(plan) { @visit.enter(:pass_started(plan), now) }
    if copy @visit.pass is some(pass) {
      @try_turn(pass.next_turn(), :pass_turned(pass), :pass_seized(pass))
      continue
    }

    match advice.next_step(@visit.job) {
      :read(at) => {
        var draft = Draft(@visit.job, at)
        draft.fill(@plumbing.read(@visit.job, at))
        @visit.enter(:reading(draft.finish()), now)
      }
      :mend(at, fault) => @visit.enter(:excused(at, fault), now)
      :turn(turn) | :open_shut(turn) =>
        @try_turn(turn, :turned(turn), :seized(turn.room, turn.from))
      :start_heating | :balanced | :stalled => return
    }
  }
}

fn coldest_return(readings: [Reading]) -> Int {
  readings.map(it => it.back).min() else panic("no readings")
}

// Of the houses where a lockshield was marked, how many had one seized shut, and in how many the
// radiators that are open ended up balanced.
data Tally { marked: Int = 0, shut: Int = 0, even: Int = 0 }

fn tally_of(takes_passes: Bool) -> Tally {
  var tally = Tally {}
  for seed in 0..houses {
    var fitter = old_house(seed)
    before = fitter.visit.job.open_readings()
    fitter.follow(takes_passes)
    if fitter.marked.is_empty() { continue }

    job = fitter.visit.job
    after = job.open_readings()
    expect fitter.turns <= 3 * job.rooms.size
    expect coldest_return(after) >= coldest_return(before) and spread(after) <= spread(before)
    expect listed(job) == fitter.marked.sorted().map(at => "Room {at}")
    tally.marked += 1
    if after.size < job.rooms.size { tally.shut += 1 }
    if advice.is_balanced(after) { tally.even += 1 }
  }

  tally
}

// The radiators that the card lists as seized.
fn listed(job: Job) -> List<Text> {
  lines = (card.write(job) else panic("there's no card")).to_do_words()
  lines.filter(it => it.contains("lockshield seized")).map(it => it.cut(':').0)
}

// Whether the open radiators end up balanced, if just the shut lockshields are seized.
fn ends_even(radiators: [Radiator], plumbing: Plumbing) -> Bool {
  wont_turn = radiators.map(it => it.valve.is_shut())
  var fitter = Fitter { visit: Visit("", Job(radiators)), plumbing, wont_turn }
  fitter.follow(false)
  advice.is_balanced(fitter.visit.job.open_readings())
}

// README.md gives the figures in these three tests, so change it when they change.
test "with seized lockshields, single turns end soon, and leave no house worse" {
  set_time_limit(5m)
  expect tally_of(false) == Tally { marked: 137, shut: 73, even: 36 }
}

test "with seized lockshields, passes end soon, and leave no house worse" {
  set_time_limit(5m)
  expect tally_of(true) == Tally { marked: 143, shut: 73, even: 43 }
}

test "beside one that's seized shut, the rest balance about as often as they would without it" {
  set_time_limit(5m)
  var with_it = 0, without_it = 0
  for seed in 0..houses {
    (house, plumbing) = made_up_house(seed)
    shut = seed % house.rooms.size
    var radiators = house.radiators(), smaller = copy plumbing
    radiators[shut].valve.open = 0
    if ends_even(radiators, plumbing) { with_it += 1 }
    _ = radiators.remove(shut)
    _ = smaller.rooms.remove(shut)
    if ends_even(radiators, smaller) { without_it += 1 }
  }

  expect [with_it, without_it] == [161, 162]
}

test "any readings and marks get an answer, a forecast and a card" (
  rooms: List<(Radiator, Reading, Bool)>,
) {
  var job = Job(rooms.map(room => room.0)) catch _ { return }
  read_all(edit job, rooms.map(room => room.1))
  for at, room in rooms {
    if room.2 { job.seize(at) }
  }

  while advice.next_step(job) is :mend(at, fault) { job.excuse(at, fault) }
  if not job.has_heat() { return }
  expect card.write(job) is not none
  if advice.next_step(job) is :turn(advised) {
    turns = [advised] + (advice.plan_pass(job) else [])
    expect turns.all(turn => not rooms[turn.room].2)
    expect overview.forecast(job, advised)[0].at == advised.room
  }
}
