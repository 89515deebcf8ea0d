type Resistance = Int where 1 <= it <= 2000

test "two radiators share the water as they do when worked out by hand" {
  // The far way round is 3 + 1, so it gets half of what the near one does. At 2 and 1 litres a
  // minute, the boiler loses 9, the riser and the first pipe 4.5 each, and the near radiator 4.
  branches: List<Branch> = [
    Branch { floor: :ground, pipe: 0.5, own: 1.0 },
    Branch { floor: :ground, pipe: 3.0, own: 1.0 },
  ]
  flows = Network { head: 22.0, boiler: 1.0, riser: 0.5, branches }.flows()
  expect flows[0].is_near(2.0, 1e-9) and flows[1].is_near(1.0, 1e-9)
}

test "every way round uses up just the pump's pressure" (
  parts: List<(Floor, Resistance, Resistance?)>,
) {
  branches = parts.map(((floor, pipe, own)) => Branch {
    floor,
    pipe: F64(pipe) / 1000.0,
    own: own.map(it => F64(it) / 100.0) else F64.infinity(),
  })

  network = Network { head: 40.0, boiler: 0.2, riser: 0.05, branches }
  flows = network.flows()
  in_boiler = 0.2 * flows.sum().powi(2)
  for at, lost in network.shared_losses(flows) {
    if branches[at].own.is_finite() {
      expect (in_boiler + lost + branches[at].own * flows[at].powi(2)).is_near(40.0, 1e-6)
    } else {
      expect flows[at] == 0.0
    }
  }
}
