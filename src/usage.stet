// How a run spent its steps, and how often it stopped.
import ./controller { Mode }
import ./history { is_fault }
import ./turbine { Sample }

pub data Usage {
  generating_steps: Size = 0,
  idle_steps: Size = 0,
  faulted_steps: Size = 0,
  stops: Size = 0,  // The normal stops that were begun.
  trips: Size = 0,  // The faults that were begun.
  last_mode: Mode = :parked,
}

pub fn Usage.record(edit self, mode: Mode) {
  claim @is_next(old self, mode)

  match mode {
    :generating => @generating_steps += 1
    :parked | :stopping => @idle_steps += 1
    :emergency_stop(_) | :locked_out(_) => @faulted_steps += 1
  }

  if mode is :stopping and @last_mode is not :stopping { @stops += 1 }

  // A locked-out brake that slips goes back to an emergency stop, but it's the same fault.
  if mode.is_faulted() and not @last_mode.is_faulted() { @trips += 1 }
  @last_mode = mode
}

// What `record` makes of a usage.
pub spec fn Usage.is_next(self, before: Usage, mode: Mode) -> Bool {
  opaque
  is_faulted = mode is :emergency_stop(_) | :locked_out(_)
  was_faulted = before.last_mode is :emergency_stop(_) | :locked_out(_)
  @generating_steps == before.generating_steps + one_if(mode is :generating)
    and @idle_steps == before.idle_steps + one_if(mode is :parked | :stopping)
    and @faulted_steps == before.faulted_steps + one_if(is_faulted)
    and @stops == before.stops + one_if(mode is :stopping and before.last_mode is not :stopping)
    and @trips == before.trips + one_if(is_faulted and not was_faulted)
    and @last_mode == mode
}

spec fn one_if(condition: Bool) -> Int {
  if condition { 1 } else { 0 }
}

// How many unbroken stretches of these steps are normal stops.
spec fn stops_in(samples: [Sample]) -> Int {
  latest = samples.last() else return 0
  earlier = samples[..samples.size - 1]
  stops_in(earlier) + one_if(
    latest.mode is :stopping
      and not (earlier.last() is some(previous) and previous.mode is :stopping)
  )
}

// How many unbroken stretches of these steps are faults.
spec fn trips_in(samples: [Sample]) -> Int {
  latest = samples.last() else return 0
  earlier = samples[..samples.size - 1]
  trips_in(earlier)
    + one_if(is_fault(latest) and not (earlier.last() is some(previous) and is_fault(previous)))
}

// Each of these steps is counted once, by its mode, and so is each stop and each fault.
pub spec fn Usage.is_that_of(self, samples: [Sample]) -> Bool {
  opaque
  @generating_steps + @idle_steps + @faulted_steps == samples.size
    and @generating_steps == samples.count(sample => sample.mode is :generating)
    and @idle_steps == samples.count(sample => sample.mode is :parked | :stopping)
    and @faulted_steps == samples.count(sample => is_fault(sample))
    and @stops == stops_in(samples)
    and @trips == trips_in(samples)
    and @last_mode == (samples.last()?.mode else Mode.parked)
}

pub proof fn Usage.goes_on(self, before: Usage, samples: [Sample], next: Sample) {
  require before.is_that_of(samples), @is_next(before, next.mode)

  claim @is_that_of(samples + [next])
}
