import ./currents { Range }
import ./fixtures { quick_example, short_tide }
import ./outcome { Outcome }

test "no grid loss is run above the first step that a tide's generating needs" {
  var study = quick_example()
  study.cut_out = Range { lowest_m_s: 2.4, highest_m_s: 2.4, step_m_s: 0.25 }
  study.tides = [short_tide("flood", 3.6)]
  tide = Trial { run: :tide(0, 1), current: 2.4, outcome: Outcome { generated_up_to: 2.6 } }
  var ladder = Ladder()
  expect ladder.climb(study, study.settings[0], 2.4, [tide])?.current == 2.75
  expect ladder.rungs.map(rung => rung.current) == [2.0, 2.25, 2.4, 2.5, 2.75]
}
