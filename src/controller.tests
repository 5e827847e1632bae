const rules = Rules {
  window: Window { cut_in: 1.0, cut_out: 3.0, margin: 0.25 },
  trip_rpm: 25.0,
  standstill_rpm: 0.5,
  reset: Reset { grid_up_s: 3.0, at_rest_s: 2.0, brake_at_most_c: 60.0 },
}

// What the controller can see for one second. Each differs in one way from a calm, parked turbine.
table Scene | is_grid_up: Bool | rpm: F64 | brake_c: F64 | current: F64 {
  calm      | true             | 0.0      | 60.0         | 2.0
  no_grid   | false            | 0.0      | 60.0         | 2.0
  turning   | true             | 15.0     | 60.0         | 2.0
  racing    | true             | 25.0     | 60.0         | 2.0
  hot       | true             | 0.0      | 61.0         | 2.0
  slack     | true             | 0.0      | 60.0         | 0.9
  near_top  | true             | 0.0      | 60.0         | 2.9
  too_fast  | true             | 15.0     | 60.0         | 3.1
}

fn modes(take controller: Controller, scenes: [Scene]) -> List<Mode> {
  var seen = List<Mode>()
  for second, scene in scenes {
    controller.step(rules, Readings {
      now: F64(second),
      is_grid_up: scene.is_grid_up,
      rotor_rpm: scene.rpm,
      generator_rpm: scene.rpm,
      brake_c: scene.brake_c,
      averaged_current: scene.current,
    })

    seen.push(controller.mode)
  }

  seen
}

const braking = Mode.emergency_stop(:grid_loss)
const locked = Mode.locked_out(:grid_loss)

test "the turbine follows the tide, and waits for the margin and a cool brake to start" {
  expect modes(Controller.parked(), [
    :slack,
    :calm,
    :near_top,
    :too_fast,
    :turning,
    :calm,
    :near_top,
    :hot,
    :calm,
    :slack,
  ])
    == [
      :parked,
      :generating,
      :generating,
      :stopping,
      :stopping,
      :parked,
      :parked,
      :parked,
      :generating,
      :stopping,
    ]
}

test "after a grid loss, it stops, waits for the grid to stay up, and restarts" {
  expect modes(Controller.generating(), [:no_grid, :turning, :calm, :calm, :calm, :calm])
    == [braking, braking, locked, locked, :parked, :generating]
}

test "a flicker starts the grid's wait again" {
  expect modes(Controller.generating(), [
    :no_grid,
    :calm,
    :calm,
    :no_grid,
    :calm,
    :calm,
    :calm,
    :calm,
  ]) == [braking, locked, locked, locked, locked, locked, locked, :parked]
}

test "a hot brake holds the lockout, and a slipping one is an emergency again" {
  expect modes(Controller.generating(), [
    :no_grid,
    :hot,
    :hot,
    :hot,
    :hot,
    :turning,
    :calm,
    :calm,
    :calm,
  ]) == [braking, locked, locked, locked, locked, braking, locked, locked, :parked]
}

test "overspeed is a fault, and the first cause is kept" {
  expect modes(Controller.generating(), [:turning, :racing, :turning, :no_grid]) == [
    :generating,
    :emergency_stop(:overspeed),
    :emergency_stop(:overspeed),
    :locked_out(:overspeed),
  ]
}

test "a fault clears only after the scenes that the reset asks for" (runs: List<(Scene, u8)>) {
  scenes = runs.flat_map(((scene, length)) => List.filled(Int(length % 5) + 1, scene))
  seen = modes(Controller.generating(), scenes)
  for at, scene in scenes {
    if scene is :no_grid | :racing { expect seen[at].is_faulted() }
    if at > 0 and seen[at - 1].is_faulted() and not seen[at].is_faulted() {
      expect seen[at] == :parked and at >= 3 and scene != :hot
      expect scenes[at - 3..=at].all(earlier => earlier.is_grid_up)
      expect scenes[at - 2..=at].all(earlier => earlier.rpm == 0.0)
    }
  }
}
