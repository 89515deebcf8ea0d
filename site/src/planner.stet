// Searches the model for better settings. Nothing here is trusted: advice.stet checks each turn
// against the rules before it's shown.
import ./heat
import ./job { Turn, clear_paths }
import ./model { Model, shares }
import ./pass { are_allowed }
import ./valve { Quarters }

// A plan isn't worth more rounds of readings unless it lowers the discomfort by this part.
const least_gain = 0.03

// Opening one valve so that another can be closed takes several rounds, so it has to gain more.
const least_gain_to_free_a_valve = 0.1

// One more turn in a pass costs no wait, so it only has to gain this much.
const least_gain_in_a_pass = 0.002

// A pass leaves a valve alone unless its best setting would change its radiator's cooling by this
// much, which is about 2 °C. Otherwise it would chase the thermometer's error all round the house.
const least_effect_in_a_pass = 0.04

// No lockshield is closed to under a quarter of its travel if its radiator's water would then lose
// more than this part of its heat. Otherwise the whole house could be made cold, for the sake of
// matching one radiator that can't be helped. In a wider setting, a slow pump may be the cause.
const most_cooling = 0.4

// The model can't say what would help a radiator that gets next to no water, and it may be blocked.
// It's scored as if it had this ordinary cooling. That draws the greedy ones down to an ordinary
// flow, which is enough to revive it if it was only starved.
const ordinary_cooling = 0.22

// How bad the house would be at these settings, from how cold its coldest radiators are and how
// unlike each other they all are. The two are weighed as worked best on made-up houses.
fn discomfort(model: Model, settings: [Quarters]) -> F64 {
  flows = model.flows(settings)
  var coolings = List<F64>()
  for at, radiator in model.radiators {
    // Nothing can be done for one that's seized shut, so the rest are judged among themselves.
    if radiator.valve.is_shut() { continue }
    coolings.push(
      if model.is_fed[at] { heat.cooling(flows[at], radiator.kind) } else { ordinary_cooling }
    )
  }

  count = F64(coolings.size)
  mean = coolings.sum() / count
  coldness = (coolings.sum(it => it.powi(8)) / count).pow(1.0 / 8.0)
  unevenness = (coolings.sum(it => (it - mean).powi(2)) / count).sqrt()
  coldness + 2.0 * unevenness
}

fn with_setting(settings: [Quarters], at: Size, open: Quarters) -> List<Quarters> {
  var changed: List<Quarters> = settings
  changed[at] = open
  changed
}

fn cooling(model: Model, settings: [Quarters], at: Size) -> F64 {
  heat.cooling(model.flows(settings)[at], model.radiators[at].kind)
}

fn is_throttled_too_far(model: Model, settings: [Quarters], at: Size) -> Bool {
  is_nearly_shut = 4 * settings[at] < model.radiators[at].valve.travel
  is_nearly_shut and cooling(model, settings, at) > most_cooling
}

fn with_fully_open(model: Model, at: Size) -> List<Quarters> {
  with_setting(model.settings(), at, model.radiators[at].valve.travel)
}

// Where each valve should end up, found by giving each in turn its best setting, a few times over.
// The one that's `kept_open` ends up fully open, and any that's seized stays as it is.
fn best_settings(model: Model, kept_open: Size? = none) -> List<Quarters> {
  var best = if kept_open is some(at) { with_fully_open(model, at) } else { model.settings() }
  var least = discomfort(model, best)
  for _ in 0..6 {
    for at, radiator in model.radiators {
      if at == kept_open or model.seized.has(at) { continue }
      for open in 1..=radiator.valve.travel {
        tried = with_setting(best, at, open)
        if open < best[at] and is_throttled_too_far(model, tried, at) { continue }
        score = discomfort(model, tried)
        if score < least { (best, least) = (tried, score) }
      }
    }
  }

  best
}

// The part of the discomfort that these settings would take away.
fn gain(model: Model, settings: [Quarters]) -> F64 {
  1.0 - discomfort(model, settings) / discomfort(model, model.settings())
}

// The turns that would bring the house nearer to its best settings, with the most helpful first.
pub fn proposals(model: Model) -> List<Turn> { turns_towards(model, best_settings(model)) }

// The best settings may need a valve to be closed that can't be, for want of a clear path through
// another. These turns make the most of leaving the last path as it is, and the last of them makes
// a new one, by opening a valve all the way.
pub fn ways_round(model: Model, blockages: [Bool]) -> List<Turn> {
  paths = clear_paths(model.radiators, blockages)
  var turns = match paths {
    // A seized valve can't be closed, however many other paths are made.
    [last] if not model.seized.has(last) =>
      turns_towards(model, best_settings(model, kept_open: last))
    [] if blockages.has(true) => List<Turn>()
    else => return []
  }

  room = best_path(model, at => not blockages[at] and not paths.has(at)) else return turns
  if gain(model, best_settings(model, kept_open: room)) >= least_gain_to_free_a_valve {
    valve = model.radiators[room].valve
    turns.push(Turn { room, from: valve.open, to: valve.travel })
  }

  turns
}

// The valve to have fully open is the one that would then take the least water for its size.
fn best_path(model: Model, is_candidate: fn(Size) -> Bool) -> Size? {
  rooms = List.filled_by(model.radiators.size, at => Size(at))
  rooms.filter(at => is_candidate(at) and not model.seized.has(at)).min_by(at => {
    shares(model.radiators, model.flows(with_fully_open(model, at)))[at]
  })
}

fn turns_towards(model: Model, best: [Quarters]) -> List<Turn> {
  if gain(model, best) < least_gain { return [] }

  now = model.settings()
  var scored = List<(F64, Turn)>()
  for room, from in now {
    to = max(best[room], from.ceil_div(2))
    score = discomfort(model, with_setting(now, room, to))
    if score < discomfort(model, now) { scored.push((score, Turn { room, from, to })) }
  }

  scored.sort_with((a, b) => a.0 < b.0)
  scored.map(it => it.1)
}

// The turns that take the whole house towards its best settings at once. A valve for which
// `is_suitable` refuses the turn is left as it is.
pub fn pass(model: Model, blockages: [Bool], is_suitable: fn(Turn) -> Bool) -> List<Turn> {
  var goal = step_towards(model, none, is_suitable)
  if not keeps_a_path(model, goal, blockages) {
    goal = step_towards(model, best_path(model, at => not blockages[at]), is_suitable)
  }

  // The closings are weighed first, since an opening may be there only to allow one of them.
  for turn in reverse turns_to(model, goal) {
    without = with_setting(goal, turn.room, turn.from)
    is_slight = gain(model, goal) - gain(model, without) < least_gain_in_a_pass
    if is_slight and keeps_a_path(model, without, blockages) { goal = without }
  }

  if gain(model, goal) > 0.0 { turns_to(model, goal) } else { [] }
}

fn step_towards(model: Model, kept_open: Size?, is_suitable: fn(Turn) -> Bool) -> List<Quarters> {
  best = best_settings(model, kept_open: kept_open)
  var settings = model.settings()
  for room, from in model.settings() {
    to = max(best[room], from.ceil_div(2))
    effect = cooling(model, best, room) - cooling(model, with_setting(best, room, from), room)
    is_needed = effect.abs() >= least_effect_in_a_pass or room == kept_open
    if is_needed and is_suitable(Turn { room, from, to }) { settings[room] = to }
  }

  settings
}

// The openings come first, since they can make the path that a closing needs.
fn turns_to(model: Model, goal: [Quarters]) -> List<Turn> {
  now = model.settings()
  turns = List.filled_by(now.size, room => Turn { room, from: now[room], to: goal[room] })
  turns.filter(it => it.to > it.from) + turns.filter(it => it.is_closing())
}

fn keeps_a_path(model: Model, goal: [Quarters], blockages: [Bool]) -> Bool {
  are_allowed(turns_to(model, goal), model.radiators, blockages)
}
