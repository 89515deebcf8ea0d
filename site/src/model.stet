// A simple model of a house's pipes, fitted to one round of readings. It's fitted afresh after each
// turn, so it only has to be right about what a small change will do.
import ./heat
import ./pipes { Branch, Network }
import ./radiator { Radiator }
import ./reading { Reading }
import ./valve { Quarters, Valve }

// One round of readings can't show the pump's curve, so an ordinary pump is assumed.
const usual_head = 40.0

// The resistance of a radiator with its thermostatic valve wide open.
const usual_radiator = 0.5

// The riser is a size larger than the pipes along a floor.
const riser_to_pipe = 0.3

// However the readings fall, the shared pipes are blamed for no more than this part of the
// pressure.
const most_shared_loss = 0.9

pub type Model {
  pub readonly radiators: List<Radiator>,
  pub readonly is_fed: List<Bool>,

  // The radiators whose lockshields won't turn.
  pub readonly seized: List<Size>,
  network: Network,

  // How many times stiffer each radiator's own way round is than the usual one.
  stiffness: List<F64>,
}

// A lockshield does most of its work in the first part of its travel.
fn usual_resistance(valve: Valve) -> F64 {
  usual_radiator + 0.15 / (F64(valve.open) / F64(valve.travel)).pow(2.2)
}

fn network_of(radiators: [Radiator], pipe: F64) -> Network {
  branches = radiators.map(it => Branch { floor: it.floor, pipe, own: usual_resistance(it.valve) })
  Network { head: usual_head, boiler: 0.0, riser: pipe * riser_to_pipe, branches }
}

// Fits `pressure = supply - pipe × loss` by least squares, and returns the supply and the pipe.
fn fit_line(losses: [F64], pressures: [F64]) -> (F64, F64) {
  mean_loss = losses.sum() / F64(losses.size)
  mean_pressure = pressures.sum() / F64(pressures.size)
  var together = 0.0, scatter = 0.0
  for at, loss in losses {
    together += (loss - mean_loss) * (pressures[at] - mean_pressure)
    scatter += (loss - mean_loss).powi(2)
  }

  // Pipes can't add pressure, or use up more than there is.
  worst_loss = losses.max() else mean_loss
  steepest = most_shared_loss * mean_pressure / (worst_loss - most_shared_loss * mean_loss)
  pipe = if scatter > 0.0 { (-together / scatter).clamp(0.0, steepest) } else { 0.0 }
  (mean_pressure + pipe * mean_loss, pipe)
}

// The flow that each reading points to.
pub fn flows_from(radiators: [Radiator], readings: [Reading]) -> List<F64> {
  List.filled_by(readings.size, at => {
    if radiators[at].valve.is_shut() {
      0.0
    } else {
      heat.flow_from(readings[at], radiators[at].kind)
    }
  })
}

// Each flow says what pressure is left across its radiator, and the way that this falls off along
// the pipes says how tight they are. What that doesn't explain is put down to the radiator itself.
pub fn fit(radiators: [Radiator], readings: [Reading], seized: [Size] = []) -> Model {
  require readings.size == radiators.size
  require every at, radiator in radiators { not radiator.valve.is_shut() or seized.has(at) }

  count = radiators.size
  flows = flows_from(radiators, readings)
  pressures = List.filled_by(count, at => usual_resistance(radiators[at].valve) * flows[at].powi(2))
  losses = network_of(radiators, 1.0).shared_losses(flows)

  // A shut radiator has no flow, and so says nothing of the pressure across it.
  open = List.filled_by(count, at => Size(at)).filter(at => not radiators[at].valve.is_shut())
  (supply, pipe) = fit_line(open.map(at => losses[at]), open.map(at => pressures[at]))
  var stiffness = List.filled(count, 1.0)
  for at in open { stiffness[at] = (supply - pipe * losses[at]) / pressures[at] }

  head = max(usual_head, supply * 1.5)
  boiler = (head - supply) / flows.sum().powi(2)
  Model {
    radiators,
    is_fed: readings.map(reading => reading.is_fed()),
    seized,
    network: Network { ..network_of(radiators, pipe), head, boiler },
    stiffness,
  }
}

pub fn Model.settings(self) -> List<Quarters> { @radiators.map(radiator => radiator.valve.open) }

// The flow through each radiator, if the valves had these settings.
pub fn Model.flows(self, settings: [Quarters]) -> List<F64> {
  var network = @network
  for at, open in settings {
    network.branches[at].own =
      @stiffness[at] * usual_resistance(Valve { ..@radiators[at].valve, open })
  }

  network.flows()
}

// Each flow as a percentage of its radiator's fair share, which goes by its output.
pub fn shares(radiators: [Radiator], flows: [F64]) -> List<Int> {
  fair_per_watt = flows.sum() / F64(radiators.sum(radiator => radiator.kind.watts))
  List.filled_by(flows.size, at => {
    fair = fair_per_watt * F64(radiators[at].kind.watts)
    (100.0 * flows[at] / fair).round().to_int_clamped(0, 99_999)
  })
}
