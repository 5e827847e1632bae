// A control setting, and the torque that it asks of the generator.
import ./quantity { Name, NonNegative, Positive, Share, from_rpm }

// The power limit is on what the generator delivers, after its losses.
pub data Generator { max_torque_knm: Positive, max_power_kw: Positive, efficiency: Share }

pub data Setting {
  name: Name,
  torque_gain_knm_per_rpm2: Positive,
  hold_rpm: Positive,  // Above this speed, the generator leans on the rotor to hold it back.
  hold_gain_knm_per_rpm: NonNegative,
  trip_rpm: Positive,
  brake_pressure: Share,
  brake_ramp_s: NonNegative,
}

// Torque that rises with the square of the speed keeps a rotor at one tip speed ratio.
pub fn Setting.generator_torque(self, generator: Generator, rpm: F64) -> F64 {
  if not (rpm > 0.0) { return 0.0 }
  wanted =
    @torque_gain_knm_per_rpm2 * rpm * rpm + @hold_gain_knm_per_rpm * max(rpm - @hold_rpm, 0.0)
  at_full_power = generator.max_power_kw / generator.efficiency / from_rpm(rpm)
  min(min(wanted, at_full_power), generator.max_torque_knm)
}

// The most that the generator's torque rises for each rad/s, before it reaches its limit.
pub fn Setting.steepest_slope(self, generator: Generator) -> F64 {
  (2.0 * (@torque_gain_knm_per_rpm2 * generator.max_torque_knm).sqrt() + @hold_gain_knm_per_rpm)
    / from_rpm(1.0)
}

test "torque follows the square of the speed, then the hold, then the generator's limits" {
  generator = Generator { max_torque_knm: 600.0, max_power_kw: 1200.0, efficiency: 0.8 }
  setting = Setting {
    name: "a",
    torque_gain_knm_per_rpm2: 2.0,
    hold_rpm: 15.0,
    hold_gain_knm_per_rpm: 50.0,
    trip_rpm: 40.0,
    brake_pressure: 1.0,
    brake_ramp_s: 1.0,
  }

  for (rpm, torque) in [(-5.0, 0.0), (0.0, 0.0), (10.0, 200.0), (16.0, 562.0), (20.0, 600.0)] {
    expect setting.generator_torque(generator, rpm) == torque
  }

  expect (setting.generator_torque(generator, 30.0) * from_rpm(30.0) * 0.8).is_near(1200.0, 1e-9)
}
