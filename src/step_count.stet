// Counts times in whole steps, going by the decimals as they're written.
import big { Integer }
import ./exact { as_read, as_written, exactly }
import ./lookup
import ./quantity { NonNegative, Positive }
import ./study { Study }

// The fewest steps that last for `seconds`. If an Int can't hold the answer, this is the largest
// Int, which no run reaches either.
pub fn steps_to_cover(seconds: NonNegative, step_s: Positive) -> Int {
  claim are_fewest_steps(result, seconds, step_s)

  steps = as_written(seconds).div_rounded(as_written(step_s), :ceiling)
    else panic("a time step is above 0")
  steps.to_int() else Int.max_value()
}

// One step fewer wouldn't last for `seconds`, and these do, unless no more can be counted.
pub spec fn are_fewest_steps(steps: Int, seconds: NonNegative, step_s: Positive) -> Bool {
  opaque
  (steps - 1) * exactly(step_s) < exactly(seconds)
    and (steps * exactly(step_s) >= exactly(seconds) or steps == Int.max_value())
}

// The step that a time is in. A time on a boundary is in the later step. As above, one that's too
// late to count is in the largest Int.
pub fn step_at(seconds: NonNegative, step_s: Positive) -> Int {
  claim result == min(step_of(exactly(seconds), step_s), Int.max_value())

  whole_steps(as_written(seconds), step_s)
}

// The step in which something ends. The two times are added exactly.
pub fn step_at_end(start_s: NonNegative, lasts_s: NonNegative, step_s: Positive) -> Int {
  claim result == min(step_of(exactly(start_s) + exactly(lasts_s), step_s), Int.max_value())
  claim step_of(exactly(start_s), step_s) <= step_of(exactly(start_s) + exactly(lasts_s), step_s)

  whole_steps(as_written(start_s).add(as_written(lasts_s)), step_s)
}

fn whole_steps(time: Integer, step_s: Positive) -> Int {
  proved require time.value() >= 0
  claim result == min(step_of(time.value(), step_s), Int.max_value())
  claim result >= 0 and exactly(step_s) > 0

  steps = time.div_rounded(as_written(step_s), :floor) else panic("a time step is above 0")
  steps.to_int() else Int.max_value()
}

// The last step that starts at or before `time`, which is in the units of `exactly`.
pub spec fn step_of(time: Int, step_s: Positive) -> Int {
  opaque
  if exactly(step_s) > 0 { time.floor_div(exactly(step_s)) } else { 0 }
}

// A run with more steps than this would never finish.
pub const max_steps = 1_000_000_000

// Names the first script that needs more than `max_steps`, or else the first such tide.
pub fn first_overlong_run(study: Study) -> Text? {
  // The limit is rounded as a length is when it's read, so one that's written as just the limit
  // passes, even if it has more digits than a float keeps.
  longest_s = as_read(as_written(study.time_step_s).mul_int(max_steps))
  for loss in study.grid_losses {
    if loss.duration_s > longest_s { return "grid loss \"{loss.name}\"" }
  }

  for tide in study.tides {
    if lookup.end(tide.current) > longest_s { return "tide \"{tide.name}\"" }
  }

  none
}
