// The supervisory controller, which decides when to generate and when to brake.
import ./quantity { Finite, Positive }
import ./setting { Setting }
import ./step_count { are_fewest_steps, steps_to_cover }
import ./study { Study }

pub table Fault | words: Str {
  grid_loss     | "grid loss"
  overspeed     | "overspeed"
}

pub type Mode =
  | parked
  | generating
  | stopping  // A normal stop, because the current is too slow or too fast.
  | emergency_stop(Fault)
  // At rest after a fault, until the reset conditions are met and any downtime is up.
  | locked_out(Fault)

pub fn Mode.is_faulted(self) -> Bool { self is :emergency_stop(_) | :locked_out(_) }

pub fn Mode.is_braking(self) -> Bool { self is :stopping | :emergency_stop(_) }

pub fn Mode.calls_for_brake(self) -> Bool {
  claim if self is :emergency_stop(_) | :locked_out(_) { result }

  self is not :generating
}

pub fn Mode.words(self) -> Text {
  match self {
    :parked => "parked"
    :generating => "generating"
    :stopping => "stopping"
    :emergency_stop(fault) => "emergency stop ({fault.words})"
    :locked_out(fault) => "locked out ({fault.words})"
  }
}

// The averaged currents in which to generate. The turbine starts only when the current is inside
// them by the margin, so that it doesn't stop and start with every eddy.
pub data Window { cut_in: F64, cut_out: F64, margin: F64 }

pub const any_current = Window { cut_in: -F64.infinity(), cut_out: F64.infinity(), margin: 0.0 }

// All that a fault waits for before it clears, timed in whole steps.
pub data Reset {
  grid_up_steps: Int,
  at_rest_steps: Int,
  brake_at_most_c: Finite,
  downtime_steps: Int = 0,  // An overspeed fault lasts for at least this many steps.
}

pub data Rules { window: Window, trip_rpm: Positive, standstill_rpm: Positive, reset: Reset }

pub fn Rules.new(study: Study, setting: Setting, window: Window) -> Rules {
  claim result.are_those_of(study, setting) and identical(result.window, window)

  conditions = study.controller.reset
  Rules {
    window,
    trip_rpm: setting.trip_rpm,
    standstill_rpm: study.controller.standstill_rpm,
    reset: Reset {
      grid_up_steps: steps_to_cover(conditions.grid_up_s, study.time_step_s),
      at_rest_steps: steps_to_cover(conditions.at_rest_s, study.time_step_s),
      brake_at_most_c: conditions.brake_at_most_c,
      downtime_steps: study.downtime_steps(),
    },
  }
}

// The thresholds are the study's and the setting's, and each wait is the fewest steps that cover
// it.
pub spec fn Rules.are_those_of(self, study: Study, setting: Setting) -> Bool {
  conditions = study.controller.reset
  @trip_rpm == setting.trip_rpm
    and @standstill_rpm == study.controller.standstill_rpm
    and @reset.brake_at_most_c == conditions.brake_at_most_c
    and are_fewest_steps(@reset.grid_up_steps, conditions.grid_up_s, study.time_step_s)
    and are_fewest_steps(@reset.at_rest_steps, conditions.at_rest_s, study.time_step_s)
    and study.is_downtime(@reset.downtime_steps)
}

pub data Readings {
  step: Size,
  is_grid_up: Bool,
  rotor_rpm: F64,
  generator_rpm: F64,
  brake_c: F64,
  averaged_current: F64,
}

pub type Controller {
  pub readonly mode: Mode,

  // The step at which each condition's present unbroken run began, or none if it doesn't hold.
  pub readonly grid_up_since: Size? = none,
  pub readonly at_rest_since: Size? = none,
  pub readonly faulted_since: Size? = none,
}

pub fn Controller.parked() -> Controller { Controller { mode: :parked } }
pub fn Controller.generating() -> Controller { Controller { mode: :generating } }

pub fn Controller.step(edit self, rules: Rules, readings: Readings) {
  spec was = old @mode
  spec is_still = readings.rotor_rpm.abs() <= rules.standstill_rpm
    and readings.generator_rpm.abs() <= rules.standstill_rpm

  // Losing the grid or overspeeding is always a fault.
  claim if not readings.is_grid_up
      or readings.rotor_rpm.abs() >= rules.trip_rpm > rules.standstill_rpm {
    @mode is :emergency_stop(_) | :locked_out(_)
  }

  // Any break in a condition starts its wait again.
  claim identical(
    @grid_up_since,
    if readings.is_grid_up { some((old @grid_up_since) else readings.step) } else { none },
  )
  claim identical(
    @at_rest_since,
    if is_still { some((old @at_rest_since) else readings.step) } else { none },
  )

  // A fault that begins is an overspeed just when the rotor is at its trip speed.
  claim if was is not :emergency_stop(_) | :locked_out(_) {
    (@mode is :emergency_stop(:overspeed)) == (readings.rotor_rpm.abs() >= rules.trip_rpm)
      and @mode is not :locked_out(_)
  }

  // Each fault is timed from its own first step, and keeps its cause, even if the brake slips.
  claim identical(
    @faulted_since,
    if @mode is :emergency_stop(_) | :locked_out(_) {
      some((old @faulted_since) else readings.step)
    } else {
      none
    },
  )
  claim if was is :emergency_stop(cause) | :locked_out(cause) {
    @mode == :emergency_stop(cause) or @mode == :locked_out(cause) or @mode == :parked
  }

  // A fault clears exactly when it's locked out, all of the reset conditions are met, and if it's
  // an overspeed, its downtime is up.
  claim if was is :emergency_stop(_) | :locked_out(_) {
    (@mode is not :emergency_stop(_) | :locked_out(_))
      == (was is :locked_out(cause)
        and (if cause is :overspeed and (old @faulted_since) is some(began) {
          readings.step - began >= rules.reset.downtime_steps
        })
        and @grid_up_since is some(up)
        and readings.step - up >= rules.reset.grid_up_steps
        and @at_rest_since is some(still)
        and readings.step - still >= rules.reset.at_rest_steps
        and readings.brake_c <= rules.reset.brake_at_most_c)
  }

  // It starts only from parked and with a cool brake, and never runs beyond its cut-out.
  claim if @mode is :generating and was is not :generating {
    was is :parked and readings.brake_c <= rules.reset.brake_at_most_c
  }

  claim if @mode is :generating and rules.window.margin >= 0.0 {
    readings.averaged_current <= rules.window.cut_out
  }

  @grid_up_since = if readings.is_grid_up { @grid_up_since else readings.step } else { none }
  @at_rest_since = if is_at_rest(rules, readings) {
    @at_rest_since else readings.step
  } else {
    none
  }

  @mode = @next_mode(rules, readings)
  @faulted_since = if @mode.is_faulted() { @faulted_since else readings.step } else { none }
}

// What `step` makes of this controller.
pub spec fn Controller.after(self, rules: Rules, readings: Readings) -> Controller {
  var next = self
  next.step(rules, readings)
  next
}

fn Controller.next_mode(self, rules: Rules, readings: Readings) -> Mode {
  if not @mode.is_faulted() and fault(rules, readings) is some(cause) {
    return :emergency_stop(cause)
  }

  match @mode {
    :parked => if may_start(rules, readings) { :generating } else { :parked }
    :generating => if must_stop(rules.window, readings.averaged_current) {
      :stopping
    } else {
      :generating
    }
    :stopping => if is_at_rest(rules, readings) { :parked } else { :stopping }
    :emergency_stop(cause) => if is_at_rest(rules, readings) { :locked_out(cause) } else { @mode }
    :locked_out(cause) => if readings.generator_rpm.abs() > rules.standstill_rpm {
      :emergency_stop(cause)  // The brake is slipping.
    } else if @may_reset(rules, readings) {
      :parked
    } else {
      @mode
    }
  }
}

// If both are new, overspeed came first, since the speed was read as the step began.
fn fault(rules: Rules, readings: Readings) -> Fault? {
  if readings.rotor_rpm.abs() >= rules.trip_rpm {
    :overspeed
  } else if not readings.is_grid_up {
    :grid_loss
  } else {
    none
  }
}

fn is_at_rest(rules: Rules, readings: Readings) -> Bool {
  readings.rotor_rpm.abs() <= rules.standstill_rpm
    and readings.generator_rpm.abs() <= rules.standstill_rpm
}

// A normal stop heats the brake too, and the grid could drop just after the next start.
fn may_start(rules: Rules, readings: Readings) -> Bool {
  window = rules.window
  window.cut_in + window.margin <= readings.averaged_current <= window.cut_out - window.margin
    and readings.brake_c <= rules.reset.brake_at_most_c
}

fn must_stop(window: Window, current: F64) -> Bool {
  not (window.cut_in <= current <= window.cut_out)
}

fn Controller.may_reset(self, rules: Rules, readings: Readings) -> Bool {
  not @is_in_downtime(rules, readings.step)
    and @grid_up_since is some(up)
    and readings.step - up >= rules.reset.grid_up_steps
    and @at_rest_since is some(still)
    and readings.step - still >= rules.reset.at_rest_steps
    and readings.brake_c <= rules.reset.brake_at_most_c
}

// True if the fault is an overspeed, and its downtime isn't yet up at `step`.
pub fn Controller.is_in_downtime(self, rules: Rules, step: Int) -> Bool {
  @mode is :emergency_stop(:overspeed) | :locked_out(:overspeed)
    and @faulted_since is some(began)
    and step - began < rules.reset.downtime_steps
}
