import math { pi }

// A foil with a lift coefficient of 0.1 for each degree up to 30, so that it never stalls in use.
fn linear_polar(drag: NonNegative) -> Polar {
  [(-180.0, 0.0, drag), (-30.0, -3.0, drag), (30.0, 3.0, drag), (180.0, 0.0, drag)]
}

// A rotor 10 m in radius with Glauert's ideal shape, for a tip speed ratio of 6 and 8° of attack.
fn ideal_design(blades: BladeCount, drag: NonNegative) -> Design {
  sections = List.filled_by(18, at => {
    radius = 1.25 + 0.5 * F64(at)
    inflow = 2.0 / 3.0 * (10.0 / (6.0 * radius)).atan()
    chord = 8.0 * pi * radius * (1.0 - inflow.cos()) / (F64(blades) * 0.8)
    Section { radius_m: radius, chord_m: chord, twist_deg: inflow.to_degrees() - 8.0, foil: "a" }
  })

  Design {
    blades,
    hub_radius_m: 1.0,
    tip_radius_m: 10.0,
    sections,
    foils: Map.of_pairs([("a", linear_polar(drag))]),
  }
}

fn power_coefficient(rotor: Rotor, ratio: F64) -> F64 {
  speed = ratio * 2.0 / 10.0
  rotor.steady(2.0, speed).loads.torque * speed / (rotor.disc_force(2.0) * 2.0)
}

// The textbook's iteration on the two induction factors, for ideal_design(3, 0.01) in fresh water.
// It returns the torque and the thrust, and shares no code with the rotor.
fn textbook_loads(current: F64, speed: F64) -> (F64, F64) {
  var torque = 0.0, thrust = 0.0
  for section in ideal_design(3, 0.01).sections {
    r = section.radius_m
    solidity = 3.0 * section.chord_m / (2.0 * pi * r)
    var a = 0.0, b = 0.0, normal = 0.0, tangential = 0.0
    for _ in 0..1000 {
      phi = (current * (1.0 - a) / (speed * r * (1.0 + b))).atan()
      lift = 0.1 * (phi.to_degrees() - section.twist_deg)
      normal = lift * phi.cos() + 0.01 * phi.sin()
      tangential = lift * phi.sin() - 0.01 * phi.cos()
      f = 2.0 / pi * (-1.5 * (10.0 - r) / (r * phi.sin())).exp().acos()
      ct = solidity * (1.0 - a).powi(2) * normal / phi.sin().powi(2)
      next_a = if ct <= 0.96 * f {
        1.0 / (4.0 * f * phi.sin().powi(2) / (solidity * normal) + 1.0)
      } else {
        (18.0 * f - 20.0 - 3.0 * (ct * (50.0 - 36.0 * f) + 12.0 * f * (3.0 * f - 4.0)).sqrt())
          / (36.0 * f - 50.0)
      }

      // Solving this for b would give it a pole, and a false root at b = -1.
      next_b = (1.0 + b) * solidity * tangential / (4.0 * f * phi.sin() * phi.cos())
      a += 0.1 * (next_a - a)
      b += 0.1 * (next_b - b)
    }

    pressure = 0.5 * ((current * (1.0 - a)).powi(2) + (speed * r * (1.0 + b)).powi(2))
    torque += 3.0 * pressure * section.chord_m * 0.5 * tangential * r
    thrust += 3.0 * pressure * section.chord_m * 0.5 * normal
  }

  (torque, thrust)
}

test "a settled wake gives the textbook's loads" {
  speed = each(0.8, 1.2, 1.8)
  loads = Rotor(ideal_design(3, 0.01), 1000.0).steady(2.0, speed).loads
  (torque, thrust) = textbook_loads(2.0, speed)
  expect loads.torque.is_near(torque, 1e-5 * torque)
  expect loads.thrust.is_near(thrust, 1e-5 * thrust)
}

test "an ideal rotor comes near Glauert's 0.576, and never beats the Betz limit" {
  rotor = Rotor(ideal_design(100, 0.0), 1000.0)
  expect power_coefficient(rotor, 6.0).is_near(0.576, 0.006)  // The hub takes 1% of the disc.
  for ratio in 0..=12 { expect power_coefficient(rotor, F64(ratio)) < 16.0 / 27.0 }
}

test "a rotor that speeds up suddenly gets more torque until its wake catches up" {
  rotor = Rotor(ideal_design(3, 0.01), 1000.0)
  var wake = rotor.steady(2.0, 1.0).wake
  sudden = rotor.step(edit wake, 1.6, 0.0, 0.01, _ => 2.0)
  expect sudden.torque > 1.1 * rotor.steady(2.0, 1.6).loads.torque
}

test "the blade in the faster water is bent most" {
  rotor = Rotor(ideal_design(1, 0.01), 1000.0)
  var wake = rotor.still_wake()
  top = rotor.step(edit wake, 1.2, 0.0, 0.0, place => 2.0 + 0.05 * place.radius * place.up)
  bottom = rotor.step(edit wake, 1.2, pi, 0.0, place => 2.0 + 0.05 * place.radius * place.up)
  expect top.root_bending > 1.2 * bottom.root_bending
}

test "a parked plate's loads are its drag" {
  design = Design {
    blades: 2,
    hub_radius_m: 1.0,
    tip_radius_m: 5.0,
    sections: [Section { radius_m: 3.0, chord_m: 0.5, twist_deg: 0.0, foil: "plate" }],
    foils: Map.of_pairs([("plate", [(-180.0, 0.0, 2.0), (180.0, 0.0, 2.0)])]),
  }

  rotor = Rotor(design, 1000.0)
  var wake = rotor.still_wake()

  // Each blade has 2 m² at 4.5 kPa and a drag coefficient of 2, centered 2 m from its root.
  expect rotor.step(edit wake, 0.0, 0.0, 0.01, _ => 3.0)
    == Loads { torque: 0.0, thrust: 36.0, root_bending: 36.0 }
}

test "still water does nothing to a still rotor" {
  rotor = Rotor(ideal_design(3, 0.01), 1000.0)
  var wake = rotor.still_wake()
  for _ in 0..3 {
    expect rotor.step(edit wake, 0.0, 0.0, 0.01, _ => 0.0) == Loads {}
  }
}
