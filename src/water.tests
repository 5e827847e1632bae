fn site(turbulence_intensity: Intensity) -> Site {
  Site {
    density_kg_m3: 1025.0,
    temperature_c: 8.0,
    hub_height_m: 20.0,
    shear: [(10.0, 3.0), (20.0, 4.0), (30.0, 4.4)],
    turbulence_intensity,
    eddy_length_m: 25.0,
  }
}

const hub = Place { radius: 0.0, up: 1.0, across: 0.0 }
const side_tip = Place { radius: 10.0, up: 0.0, across: 1.0 }

test "with no turbulence, the current follows the shear, scaled to the hub" {
  flow = Flow(site(0.0), 10.0, 1)
  expect flow.hub_current(2.0) == 2.0
  expect flow.current_at(side_tip, 2.0) == 2.0
  expect flow.current_at(Place { radius: 10.0, up: -1.0, across: 0.0 }, 2.0) == 1.5
  expect flow.current_at(Place { radius: 5.0, up: 1.0, across: 0.0 }, 2.0).is_near(2.1, 1e-12)
}

test "turbulence has the site's intensity and length scale, at the hub and at a tip" {
  var flow = Flow(site(0.1), 10.0, 7), at_hub = List<F64>(), at_tip = List<F64>()
  for _ in 0..40_000 {
    flow.advance(5.0)
    expect flow.current_at(hub, 2.0) == flow.hub_current(2.0)
    at_hub.push((flow.hub_current(2.0) - 2.0) / 0.2)
    at_tip.push((flow.current_at(side_tip, 2.0) - 2.0) / 0.2)
  }

  expect (at_hub.sum() / 40_000.0).is_near(0.0, 0.05)
  expect mean_product(at_hub, at_hub).is_near(1.0, 0.05)
  expect mean_product(at_tip, at_tip).is_near(1.0, 0.05)
  expect mean_product(at_hub[5..], at_hub[..39_995]).is_near((-1.0).exp(), 0.05)
  expect mean_product(at_hub, at_tip).is_near((-10.0 / 25.0).exp(), 0.05)
}

fn mean_product(a: [F64], b: [F64]) -> F64 {
  var total = 0.0
  for at, value in a { total += value * b[at] }
  total / F64(a.size)
}

test "a seed gives the same water, whatever the time step" (seed: Int) {
  var coarse = Flow(site(0.1), 10.0, seed), fine = Flow(site(0.1), 10.0, seed)
  coarse.advance(30.1)
  for _ in 0..301 { fine.advance(0.1) }
  expect fine.current_at(side_tip, 2.0).is_near(coarse.current_at(side_tip, 2.0), 1e-9)
}

expect Flow(site(0.1), 10.0, 1).hub_current(2.0) != Flow(site(0.1), 10.0, 2).hub_current(2.0)
