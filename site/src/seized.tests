// Follows the advice in made-up houses where some lockshields won't turn, which the fitter finds
// out only on trying them.
import random
import ./advice
import ./card
import ./fitter { Fitter, Habits, coldest_return }
import ./helpers { excuse_all, made_up_house, read_all }
import ./job { Job }
import ./overview
import ./plumbing { Plumbing }
import ./radiator { Radiator }
import ./reading { Reading, spread }

const houses = 200

// One lockshield in four won't turn, and some of those are shut.
fn old_house(seed: Int, takes_passes: Bool) -> Fitter {
  (house, plumbing) = made_up_house(seed)
  var rng = random.stream(seed, 5), radiators = house.radiators(), wont_turn = List<Size>()
  for at, edit radiator in radiators {
    if not rng.chance(0.25) { continue }
    wont_turn.push(at)
    if at > 0 and rng.chance(0.3) { radiator.valve.open = 0 }
  }

  var job = Job(radiators)
  plumbing.read_all(edit job)
  Fitter(job, plumbing, habits: Habits { takes_passes }, wont_turn: wont_turn)
}

// Of the houses where a lockshield was marked, how many had one seized shut, and in how many the
// radiators that are open ended up balanced.
data Tally { marked: Int = 0, shut: Int = 0, even: Int = 0 }

fn tally_of(takes_passes: Bool) -> Tally {
  var tally = Tally {}
  for seed in 0..houses {
    var fitter = old_house(seed, takes_passes)
    before = fitter.job().open_readings()
    fitter.follow()
    if fitter.marked.is_empty() { continue }

    job = fitter.job()
    after = job.open_readings()
    expect fitter.turns <= 3 * job.rooms.size
    expect coldest_return(after) >= coldest_return(before) and spread(after) <= spread(before)
    expect listed(job) == fitter.marked.sorted().map(at => "Room {at}")
    tally.marked += 1
    if after.size < job.rooms.size { tally.shut += 1 }
    if advice.is_balanced(after) { tally.even += 1 }
  }

  tally
}

// The radiators that the card lists as seized.
fn listed(job: Job) -> List<Text> {
  lines = (card.write(job) else panic("there's no card")).to_do_words()
  lines.filter(it => it.contains("lockshield seized")).map(it => it.cut(':').0)
}

// Whether the open radiators end up balanced, if just the shut lockshields are seized.
fn ends_even(radiators: [Radiator], plumbing: Plumbing) -> Bool {
  wont_turn =
    List.filled_by(radiators.size, at => Size(at)).filter(at => radiators[at].valve.is_shut())
  var fitter = Fitter(Job(radiators), plumbing, wont_turn: wont_turn)
  fitter.follow()
  advice.is_balanced(fitter.job().open_readings())
}

// README.md gives the figures in these three tests, so change it when they change.
test "with seized lockshields, single turns end soon, and leave no house worse" {
  set_time_limit(5m)
  expect tally_of(false) == Tally { marked: 137, shut: 73, even: 36 }
}

test "with seized lockshields, passes end soon, and leave no house worse" {
  set_time_limit(5m)
  expect tally_of(true) == Tally { marked: 143, shut: 73, even: 43 }
}

test "beside one that's seized shut, the rest balance about as often as they would without it" {
  set_time_limit(5m)
  var with_it = 0, without_it = 0
  for seed in 0..houses {
    (house, plumbing) = made_up_house(seed)
    shut = seed % house.rooms.size
    var radiators = house.radiators(), smaller = copy plumbing
    radiators[shut].valve.open = 0
    if ends_even(radiators, plumbing) { with_it += 1 }
    _ = radiators.remove(shut)
    _ = smaller.rooms.remove(shut)
    if ends_even(radiators, smaller) { without_it += 1 }
  }

  expect [with_it, without_it] == [161, 162]
}

test "any readings and marks get an answer, a forecast and a card" (
  rooms: List<(Radiator, Reading, Bool)>,
) {
  var job = Job(rooms.map(room => room.0)) catch _ { return }
  read_all(edit job, rooms.map(room => room.1))
  for at, room in rooms {
    if room.2 { job.seize(at) }
  }

  excuse_all(edit job)
  if not job.has_heat() { return }
  expect card.write(job) is not none
  if advice.next_step(job) is :turn(advised) {
    turns = [advised] + (advice.plan_pass(job) else [])
    expect turns.all(turn => not rooms[turn.room].2)
    expect overview.forecast(job, advised)[0].at == advised.room
  }
}
