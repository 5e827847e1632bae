const rules = Rules {
  window: Window { cut_in: 1.0, cut_out: 3.0, margin: 0.25 },
  trip_rpm: 25.0,
  standstill_rpm: 0.5,
  reset: Reset { grid_up_steps: 3, at_rest_steps: 2, brake_at_most_c: 60.0 },
}

// What the controller can see for one second. Each differs in one way from a calm, parked turbine.
table Scene | is_grid_up: Bool | rpm: F64 | brake_c: F64 | current: F64 {
  calm      | true             | 0.0      | 60.0         | 2.0
  no_grid   | false            | 0.0      | 60.0         | 2.0
  turning   | true             | 15.0     | 60.0         | 2.0
  racing    | true             | 25.0     | 60.0         | 2.0
  hot       | true             | 0.0      | 61.0         | 2.0
  slack     | true             | 0.0      | 60.0         | 0.9
  near_top  | true             | 0.0      | 60.0         | 2.9
  too_fast  | true             | 15.0     | 60.0         | 3.1
}

fn modes(take controller: Controller, scenes: [Scene], downtime_steps: Int = 0) -> List<Mode> {
  var seen = List<Mode>()
  for second, scene in scenes {
    controller.step(
      Rules { ..rules, reset: Reset { ..rules.reset, downtime_steps } },
      Readings {
        step: second,
        is_grid_up: scene.is_grid_up,
        rotor_rpm: scene.rpm,
        generator_rpm: scene.rpm,
        brake_c: scene.brake_c,
        averaged_current: scene.current,
      },
    )

    seen.push(controller.mode)
  }

  seen
}

const braking = Mode.emergency_stop(:grid_loss)
const locked = Mode.locked_out(:grid_loss)

test "the turbine follows the tide, and waits for the margin and a cool brake to start" {
  expect modes(Controller.parked(), [
    :slack,
    :calm,
    :near_top,
    :too_fast,
    :turning,
    :calm,
    :near_top,
    :hot,
    :calm,
    :slack,
  ])
    == [
      :parked,
      :generating,
      :generating,
      :stopping,
      :stopping,
      :parked,
      :parked,
      :parked,
      :generating,
      :stopping,
    ]
}

test "after a grid loss, it stops, waits for the grid to stay up, and restarts" {
  expect modes(Controller.generating(), [:no_grid, :turning, :calm, :calm, :calm, :calm])
    == [braking, braking, locked, locked, :parked, :generating]
}

test "a flicker starts the grid's wait again" {
  expect modes(Controller.generating(), [
    :no_grid,
    :calm,
    :calm,
    :no_grid,
    :calm,
    :calm,
    :calm,
    :calm,
  ]) == [braking, locked, locked, locked, locked, locked, locked, :parked]
}

test "a hot brake holds the lockout, and a slipping one is an emergency again" {
  expect modes(Controller.generating(), [
    :no_grid,
    :hot,
    :hot,
    :hot,
    :hot,
    :turning,
    :calm,
    :calm,
    :calm,
  ]) == [braking, locked, locked, locked, locked, braking, locked, locked, :parked]
}

test "overspeed is a fault, and the first cause is kept" {
  expect modes(Controller.generating(), [:turning, :racing, :turning, :no_grid]) == [
    :generating,
    :emergency_stop(:overspeed),
    :emergency_stop(:overspeed),
    :locked_out(:overspeed),
  ]
}

test "a fault clears only after the scenes that the reset asks for" (runs: List<(Scene, u8)>) {
  scenes = runs.flat_map(((scene, length)) => List.filled(Int(length % 5) + 1, scene))
  seen = modes(Controller.generating(), scenes)
  for at, scene in scenes {
    if scene is :no_grid | :racing { expect seen[at].is_faulted() }
    if at > 0 and seen[at - 1].is_faulted() and not seen[at].is_faulted() {
      expect seen[at] == :parked and at >= 3 and scene != :hot
      expect scenes[at - 3..=at].all(earlier => earlier.is_grid_up)
      expect scenes[at - 2..=at].all(earlier => earlier.rpm == 0.0)
    }
  }
}

// The seconds at which a fault clears, if the turbine meets these scenes and then stays calm.
fn clearings(scenes: [Scene], downtime_steps: Int) -> List<Int> {
  seen = modes(Controller.generating(), scenes + List.filled(20, Scene.calm), downtime_steps)
  List
    .filled_by(seen.size - 1, at => at + 1)
    .filter(at => seen[at - 1].is_faulted() and not seen[at].is_faulted())
}

test "each overspeed fault lasts for its own downtime" {
  expect clearings([:turning, :racing], 6) == [7]
  expect clearings(List.filled_by(9, at => if at % 8 == 0 { Scene.racing } else { :calm }), 6)
    == [6, 14]
}

test "a slip, an outage or more overspeed doesn't start the downtime again" {
  expect clearings([:racing, :calm, each(Scene.turning, Scene.no_grid, Scene.racing)], 8) == [8]
}

test "a grid loss has no downtime, even if the rotor then passes its trip speed" {
  expect clearings([:no_grid, :racing], 10) == [4]
}

test "a downtime that's up doesn't clear a fault until the reset conditions are met" {
  expect clearings([:racing], 1) == [3]
  expect clearings([:racing, :calm, :calm, :calm, :no_grid], 5) == [8]
  expect clearings([:racing, :hot, :hot, :hot, :hot, :hot, :hot], 5) == [7]
  expect clearings([:racing, :calm, :calm, :calm, :calm, :turning], 5) == [8]
}

test "a fault clears at the first second that the reset and its downtime both allow" (
  runs: List<(Scene, u8)>,
  downtime: u8,
) {
  scenes = runs.flat_map(((scene, length)) => List.filled(Int(length % 5) + 1, scene))
  downtime_s = Int(downtime % 16)
  seen = modes(Controller.generating(), scenes, downtime_s)
  var began = 0
  for at in 1..scenes.size {
    if not seen[at - 1].is_faulted() {
      began = at
      continue
    }

    may_reset = at >= 3
      and scenes[at] != :hot
      and scenes[at - 3..=at].all(earlier => earlier.is_grid_up)
      and scenes[at - 2..=at].all(earlier => earlier.rpm == 0.0)
    is_down = scenes[began] == :racing and at - began < downtime_s
    expect (seen[at] == :parked) == (may_reset and not is_down)
  }
}
