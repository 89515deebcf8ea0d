import ./helpers { felt, row_of }
import ./radiator { Floor, Kind }

type Open = Int where 1 <= it <= 12

test "the model gives back the flows that it was fitted to" (
  rooms: List<(Floor, Kind, Open, Reading)>,
) {
  radiators = rooms.map(((floor, kind, open, _)) => Radiator {
    name: "",
    floor,
    kind,
    valve: Valve { travel: 12, open },
  })

  model = fit(radiators, rooms.map(room => room.3))
  for at, flow in model.flows(model.settings()) {
    expect (flow / heat.flow_from(rooms[at].3, rooms[at].1)).is_near(1.0, 1e-6)
  }
}

test "the fit finds the pipes that made the readings" {
  radiators = row_of([6, 12, 9, 12])
  flows = Network { ..network_of(radiators, 0.08), boiler: 0.9 }.flows()
  readings = flows.map(flow => Reading {
    feel: :hot,
    flow: 700,
    back: 700 - (520.0 * heat.cooling(flow, :medium)).round().to_int_clamped(0, 520),
  })

  model = fit(radiators, readings)
  expect model.network.branches[0].pipe.is_near(0.08, 0.004)
  expect model.stiffness.all(it => it.is_near(1.0, 0.03))
}

test "closing a near valve sends more water to the far radiator" {
  model = fit(row_of([12, 12]), [felt(:hot, 70, 65), felt(:lukewarm, 68, 40)])
  (before, after) = (model.flows([12, 12]), model.flows([3, 12]))
  expect after[0] < before[0] and after[1] > before[1] and after.sum() < before.sum()
}

test "a fair share goes by a radiator's output" {
  var radiators = row_of([12, 12])
  radiators[0].kind = :small

  // Of 3.6 litres a minute, 700 W is due 1.4 and 1,100 W is due 2.2.
  expect shares(radiators, [2.5, 1.1]) == [179, 50]
}

test "a radiator that's seized shut takes no water, and at the far end it changes nothing" {
  readings = [felt(:hot, 70, 65), felt(:hot, 70, 60), felt(:lukewarm, 68, 40)]
  without = fit(row_of([12, 9, 12]), readings).flows([6, 9, 12])
  model = fit(row_of([12, 9, 12, 0]), readings + [felt(:cold, 19, 18)], seized: [3])
  for at, flow in model.flows([6, 9, 12, 0]) { expect flow.is_near((without + [0.0])[at], 1e-9) }
}
