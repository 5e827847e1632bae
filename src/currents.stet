// The mean currents at which a setting is tried.
import ./quantity { Current, max_current, to_float }

// The cut-outs that the developer would accept, and the spacing of the currents to try.
pub data Range { lowest_m_s: Current, highest_m_s: Current, step_m_s: Current }
  where lowest_m_s <= highest_m_s, "has lowest_m_s above highest_m_s"

// The currents to try, rising: the cut-in, each multiple of the step, and both ends of the range.
// They go on above the range until one is as fast as `fastest_tide`.
pub fn Range.currents(self, cut_in: Current, fastest_tide: F64) -> List<Current> {
  claim is_rising(result)
  claim every current: Current {
    if cut_in <= current
        and (current <= @highest_m_s or any top in result { current <= top })
        and (current == cut_in or current.units % @step_m_s.units == 0) {
      result.has(current)
    }
  }

  claim if cut_in <= @highest_m_s { result.has(@highest_m_s) }
  claim if cut_in <= @lowest_m_s { result.has(@lowest_m_s) }

  // Nothing else is tried, and nothing above the first that reaches both the range and the tides.
  claim every current in result {
    cut_in <= current
      and (current == cut_in
        or current == @lowest_m_s
        or current == @highest_m_s
        or current.units % @step_m_s.units == 0)
  }

  claim every at in 0..result.size - 1 {
    not (result[at] >= @highest_m_s and to_float(result[at]) >= fastest_tide)
  }

  // A step is only left out if a current that's tried is already as fast as the tides.
  claim every current: Current {
    if cut_in <= current and current.units % @step_m_s.units == 0 {
      result.has(current) or any top in result { fastest_tide <= to_float(top) }
    }
  }

  var currents = List<Current>()
  for units in cut_in.units..max_current.units + 1 {
    invariant if cut_in <= @highest_m_s and @highest_m_s.units < units {
      currents.has(@highest_m_s)
    }

    invariant if cut_in <= @lowest_m_s and @lowest_m_s.units < units { currents.has(@lowest_m_s) }

    current = Current.units(units)
    if current == cut_in
        or current == @lowest_m_s
        or current == @highest_m_s
        or units % @step_m_s.units == 0 {
      currents.push(current)
      if current >= @highest_m_s and to_float(current) >= fastest_tide { break }
    }
  }

  currents
}

spec fn is_rising(currents: [Current]) -> Bool {
  every i in 0..currents.size {
    every j in 0..i { currents[j] < currents[i] }
  }
}
