// The whole turbine in its water, a step at a time.
import ./brake { Brake, Call, Timing }
import ./controller { Controller, Mode, Readings, Rules, Window, any_current }
import ./drivetrain { Motion, Torques }
import ./history
import ./lookup
import ./quantity { to_rpm }
import ./rotor { Rotor, Wake }
import ./setting { Setting }
import ./start { Start }
import ./study { Study }
import ./water { Flow }

// The turbine at the start of a step, and the forces on it during that step.
pub data Sample {
  time_s: F64,
  mode: Mode,
  is_grid_up: Bool,
  mean_m_s: F64,
  current_m_s: F64,
  rotor_rpm: F64,
  generator_rpm: F64,
  twist_deg: F64,
  water_knm: F64,
  shaft_knm: F64,
  generator_knm: F64,
  brake_knm: F64,
  brake_c: F64,
  thrust_kn: F64,
  root_bending_knm: F64,
  power_kw: F64,
}

// False if the simulation has broken down.
pub fn Sample.is_finite(self) -> Bool {
  @time_s.is_finite()
    and @mean_m_s.is_finite()
    and @current_m_s.is_finite()
    and @rotor_rpm.is_finite()
    and @generator_rpm.is_finite()
    and @twist_deg.is_finite()
    and @water_knm.is_finite()
    and @shaft_knm.is_finite()
    and @generator_knm.is_finite()
    and @brake_knm.is_finite()
    and @brake_c.is_finite()
    and @thrust_kn.is_finite()
    and @root_bending_knm.is_finite()
    and @power_kw.is_finite()
}

pub type Turbine {
  pub readonly study: read Study,
  pub readonly setting: read Setting,
  rules: Rules,
  brake_timing: Timing,
  rotor: Rotor,
  flow: Flow,
  wake: Wake,
  motion: Motion,
  brake: Brake,
  controller: Controller,
  averaged_current: F64,
  pub readonly steps: Size = 0,
  pub readonly samples: ProofOnly<List<Sample>> = proof_only([]),  // One for each step so far.
}
  claim @samples.size == @steps
  claim every sample in @samples { history.trips(@study, @setting, sample) }
  claim history.restarts_safely(@study, @rules.reset, @samples)
  claim history.stays_down(@samples, @rules.reset.downtime_steps)

  // The controller and the brake go by the study and the setting.
  claim @rules.are_those_of(@study, @setting)
  claim @brake_timing.is_that_of(@study, @setting)

  // The controller's waits are those of the real steps.
  claim history.has_been_faulted(@samples, @steps - (@controller.faulted_since else @steps))
  claim if @controller.faulted_since is some(since) { since < @steps }
  claim if @samples.last() is some(latest) { @controller.mode == latest.mode }
  claim if @controller.grid_up_since is some(since) { history.has_had_grid(@samples, since) }
  claim if @controller.at_rest_since is some(since) { history.has_rested(@study, @samples, since) }

spec fn Turbine.is_new(self, study: Study, setting: Setting, seed: Int) -> Bool {
  identical(@study, study)
    and identical(@setting, setting)
    and @steps == 0
    and identical(@flow, Flow(study.site, study.rotor.tip_radius_m, seed))
}

// At rest with a cold brake on, in a mean current of `current`.
pub fn Turbine.parked(
  study: Study,
  setting: Setting,
  window: Window,
  current: F64,
  seed: Int,
) -> Turbine {
  claim result.is_new(study, setting, seed)
  claim result.controller.mode is :parked and identical(result.rules.window, window)
  claim result.motion.rotor_speed == 0.0 and result.motion.generator_speed == 0.0
  claim result.brake.temperature == study.site.temperature_c

  brake = Brake.applied(study.site.temperature_c)
  Turbine.settled(study, setting, window, current, seed, 0.0, brake, Controller.parked())
}

// Turning steadily at the start's speed, and no gust makes it cut out.
pub fn Turbine.generating(study: Study, setting: Setting, current: F64, start: Start) -> Turbine {
  claim result.is_new(study, setting, start.seed)
  claim result.controller.mode is :generating and result.rules.window == any_current
  claim if start.brake is :warm {
    result.brake.temperature == study.controller.reset.brake_at_most_c
  }

  claim if start.brake is :cold { result.brake.temperature == study.site.temperature_c }
  claim result.brake.call is :released
  claim identical(result.motion.rotor_speed, start.rotor_speed())
  claim identical(result.motion.generator_speed, start.rotor_speed())

  brake = Brake.released(match start.brake {
    :warm => study.controller.reset.brake_at_most_c
    :cold => study.site.temperature_c
  })

  Turbine.settled(
    study,
    setting,
    any_current,
    current,
    start.seed,
    start.rotor_speed(),
    brake,
    Controller.generating(),
  )
}

// A new turbine, whose wake and shaft have settled at `speed` in a mean current of `current`.
fn Turbine.settled(
  study: Study,
  setting: Setting,
  window: Window,
  current: F64,
  seed: Int,
  speed: F64,
  brake: Brake,
  controller: Controller,
) -> Turbine {
  proved require controller == Controller.parked() or controller == Controller.generating()

  rotor = study.build_rotor()
  steady = rotor.steady(current, speed)
  Turbine {
    study,
    setting,
    rules: Rules(study, setting, window),
    brake_timing: Timing(study, setting),
    flow: Flow(study.site, rotor.radius, seed),
    rotor,
    wake: steady.wake,
    motion: Motion {
      rotor_speed: speed,
      generator_speed: speed,
      twist: steady.loads.torque / study.drivetrain.shaft_stiffness_knm_per_rad,
    },
    brake,
    controller,
    averaged_current: current,
  }
}

// True if an overspeed's downtime wasn't yet up at the latest step.
pub fn Turbine.is_in_downtime(self) -> Bool {
  claim any downtime: Int {
    @study.is_downtime(downtime) and result == history.ends_in_downtime(@samples, downtime)
  }

  @controller.is_in_downtime(@rules, @steps - 1)
}

pub fn Turbine.now(self) -> F64 { F64(@steps) * @study.time_step_s }

pub fn Turbine.step(edit self, mean_current: F64, is_grid_up: Bool) -> Sample {
  spec was = old self

  claim identical(@samples, was.samples + [result])
  claim identical(@study, was.study) and identical(@setting, was.setting)
  claim identical(@rules, was.rules)

  // The sample shows the turbine as it was, and the water and the grid that it was given.
  claim identical(result.time_s, was.now())
  claim result.is_grid_up == is_grid_up and identical(result.mean_m_s, mean_current)
  claim identical(result.rotor_rpm, to_rpm(was.motion.rotor_speed))
  claim identical(result.generator_rpm, to_rpm(was.motion.generator_speed))
  claim identical(result.shaft_knm, was.motion.shaft_torque(was.study.drivetrain))
  claim identical(result.brake_c, was.brake.temperature)

  // The water goes by at the mean current, whatever the setting and whatever the turbine does.
  claim identical(result.current_m_s, was.flow.hub_current(mean_current))
  claim identical(@flow, was.flow.after(mean_current * was.study.time_step_s))

  // The controller reads just what the sample shows.
  claim result.mode == @controller.mode
  claim identical(@controller, was.controller.after(was.rules, Readings {
    step: was.steps,
    is_grid_up,
    rotor_rpm: result.rotor_rpm,
    generator_rpm: result.generator_rpm,
    brake_c: result.brake_c,
    averaged_current: @averaged_current,
  }))

  // A fault drops the generator's load.
  claim if result.mode is :emergency_stop(_) | :locked_out(_) { result.generator_knm == 0.0 }

  // The brake is released only to generate, and its delay runs from the first step that isn't.
  claim @brake.call
    == if result.mode is :generating {
      Call.released
    } else if was.brake.call is :released {
      Call.since(was.steps)
    } else {
      was.brake.call
    }

  // The shaft is moved by the torques that the sample shows, and by the setting's share of the
  // brake.
  claim identical(
    @motion,
    was.motion.after(
      was.study.drivetrain,
      Torques {
        water: result.water_knm,
        generator: result.generator_knm,
        grip: @brake.share_applied(was.brake_timing, was.steps) * was.setting.brake_pressure
          * (was.study.brake.torque_knm * lookup.value_at(was.study.brake.fade, result.brake_c)),
      },
      was.study.time_step_s,
    ),
  )

  seconds = @study.time_step_s
  now = @now()
  current = @flow.hub_current(mean_current)
  @averaged_current += (current - @averaged_current) * seconds
    / (@study.controller.averaging_s + seconds)
  readings = Readings {
    step: @steps,
    is_grid_up,
    rotor_rpm: to_rpm(@motion.rotor_speed),
    generator_rpm: to_rpm(@motion.generator_speed),
    brake_c: @brake.temperature,
    averaged_current: @averaged_current,
  }

  @controller.step(@rules, readings)

  mode = @controller.mode
  applied = @brake.command(@brake_timing, mode.calls_for_brake(), @steps)
  loads = @rotor.step(
    edit @wake,
    @motion.rotor_speed,
    @motion.azimuth,
    seconds,
    place => @flow.current_at(place, mean_current),
  )
  torques = Torques {
    water: loads.torque,
    generator: generator_load(
      mode,
      applied,
      @setting.generator_torque(@study.generator, readings.generator_rpm),
    ),
    grip: applied * @setting.brake_pressure * @brake.grip(@study.brake),
  }

  before = @motion
  work = @motion.step(@study.drivetrain, torques, seconds)
  @brake.warm(@study.brake, work.brake_heat, @study.site.temperature_c, seconds)
  @flow.advance(mean_current * seconds)
  @steps += 1

  sample = Sample {
    time_s: now,
    mode,
    is_grid_up,
    mean_m_s: mean_current,
    current_m_s: current,
    rotor_rpm: readings.rotor_rpm,
    generator_rpm: readings.generator_rpm,
    twist_deg: before.twist.to_degrees(),
    water_knm: loads.torque,
    shaft_knm: before.shaft_torque(@study.drivetrain),
    generator_knm: torques.generator,
    brake_knm: work.brake_torque,
    brake_c: readings.brake_c,
    thrust_kn: loads.thrust,
    root_bending_knm: loads.root_bending,
    power_kw: work.generator_input / seconds * @study.generator.efficiency,
  }

  proof history.one_more(@study, @rules.reset, @samples, sample)
  proof history.one_more_down(
    @samples,
    sample,
    was.steps - (was.controller.faulted_since else was.steps),
    @rules.reset.downtime_steps,
  )
  @samples = proof_only(@samples + [sample])
  sample
}

// In a normal stop the generator hands its load to the brake as that comes on. A fault drops the
// load at once.
fn generator_load(mode: Mode, brake_applied: F64, wanted: F64) -> F64 {
  match mode {
    :generating => wanted
    :stopping => (1.0 - brake_applied) * wanted
    :parked | :emergency_stop(_) | :locked_out(_) => 0.0
  }
}
