{
  "rotor": {
    "blades": 3,
    "hub_radius_m": 1.2,
    "tip_radius_m": 8,
    "sections": [
      { "radius_m": 1.6, "chord_m": 1.70, "twist_deg": 24.0, "foil": "thick" },
      { "radius_m": 2.4, "chord_m": 1.53, "twist_deg": 16.5, "foil": "thick" },
      { "radius_m": 3.2, "chord_m": 1.27, "twist_deg": 11.7, "foil": "thick" },
      { "radius_m": 4.0, "chord_m": 1.07, "twist_deg": 8.5, "foil": "thin" },
      { "radius_m": 4.8, "chord_m": 0.92, "twist_deg": 6.3, "foil": "thin" },
      { "radius_m": 5.6, "chord_m": 0.81, "twist_deg": 4.6, "foil": "thin" },
      { "radius_m": 6.3, "chord_m": 0.72, "twist_deg": 3.5, "foil": "thin" },
      { "radius_m": 6.9, "chord_m": 0.67, "twist_deg": 2.7, "foil": "thin" },
      { "radius_m": 7.4, "chord_m": 0.62, "twist_deg": 2.1, "foil": "thin" },
      { "radius_m": 7.8, "chord_m": 0.59, "twist_deg": 1.7, "foil": "thin" }
    ],
    "foils": {
      "thick": [
        [-180, 0.0, 0.02], [-160, 0.64, 0.19], [-135, 1.0, 0.745], [-90, 0.0, 1.47],
        [-60, -0.87, 1.107], [-45, -1.0, 0.745], [-30, -0.87, 0.382], [-20, -0.64, 0.19],
        [-10, -0.67, 0.031], [-4, -0.1, 0.018], [0, 0.29, 0.014], [4, 0.67, 0.014],
        [8, 1.04, 0.018], [12, 1.43, 0.026], [14, 1.51, 0.039], [18, 1.33, 0.12],
        [24, 1.08, 0.26], [30, 1.03, 0.382], [45, 1.0, 0.745], [60, 0.87, 1.107],
        [90, 0.0, 1.47], [135, -1.0, 0.745], [160, -0.64, 0.19], [180, 0.0, 0.02]
      ],
      "thin": [
        [-180, 0.0, 0.02], [-160, 0.64, 0.19], [-135, 1.0, 0.745], [-90, 0.0, 1.47],
        [-60, -0.87, 1.107], [-45, -1.0, 0.745], [-30, -0.87, 0.382], [-20, -0.64, 0.19],
        [-10, -0.68, 0.026], [-4, -0.05, 0.013], [0, 0.37, 0.009], [4, 0.79, 0.009],
        [8, 1.21, 0.013], [10, 1.42, 0.017], [12, 1.53, 0.029], [16, 1.35, 0.12],
        [24, 1.08, 0.26], [30, 1.03, 0.382], [45, 1.0, 0.745], [60, 0.87, 1.107],
        [90, 0.0, 1.47], [135, -1.0, 0.745], [160, -0.64, 0.19], [180, 0.0, 0.02]
      ]
    }
  },
  "site": {
    "density_kg_m3": 1025,
    "temperature_c": 8,
    "hub_height_m": 15,
    "shear": [[2, 0.75], [6, 0.88], [10, 0.94], [15, 1], [20, 1.04], [30, 1.1]],
    "turbulence_intensity": 0.08,
    "eddy_length_m": 25
  },
  "drivetrain": {
    "rotor_inertia_t_m2": 400,
    "generator_inertia_t_m2": 150,
    "shaft_stiffness_knm_per_rad": 30000,
    "shaft_damping_knm_s_per_rad": 300
  },
  "generator": { "max_torque_knm": 1100, "max_power_kw": 1800, "efficiency": 0.94 },
  "brake": {
    "torque_knm": 2400,
    "delay_s": 0.3,
    "heat_capacity_kj_per_k": 60,
    "cooling_kw_per_k": 0.25,
    "fade": [[0, 1], [200, 1], [300, 0.9], [400, 0.7], [600, 0.4]]
  },
  "controller": {
    "cut_in_m_s": 1,
    "restart_margin_m_s": 0.15,
    "averaging_s": 60,
    "standstill_rpm": 0.5,
    "reset": { "grid_up_s": 20, "at_rest_s": 10, "brake_at_most_c": 120 }
  },
  "limits": { "speed_rpm": 36, "shaft_torque_knm": 2400, "brake_c": 350 },
  "cut_out": { "lowest_m_s": 2.5, "highest_m_s": 4.5, "step_m_s": 0.1 },
  "settings": [
    {
      "name": "balanced",
      "torque_gain_knm_per_rpm2": 2.17, "hold_rpm": 18, "hold_gain_knm_per_rpm": 100,
      "trip_rpm": 32, "brake_pressure": 0.85, "brake_ramp_s": 1
    },
    {
      "name": "soft-brake",
      "torque_gain_knm_per_rpm2": 2.17, "hold_rpm": 18, "hold_gain_knm_per_rpm": 100,
      "trip_rpm": 32, "brake_pressure": 0.6, "brake_ramp_s": 3
    },
    {
      "name": "hard-brake",
      "torque_gain_knm_per_rpm2": 2.17, "hold_rpm": 18, "hold_gain_knm_per_rpm": 100,
      "trip_rpm": 32, "brake_pressure": 1, "brake_ramp_s": 0
    },
    {
      "name": "fast-rotor",
      "torque_gain_knm_per_rpm2": 1.24, "hold_rpm": 24, "hold_gain_knm_per_rpm": 100,
      "trip_rpm": 32, "brake_pressure": 0.85, "brake_ramp_s": 1
    }
  ],
  "grid_losses": [
    { "name": "blackout", "duration_s": 40, "outages": [{ "at_s": 15, "lasts_s": 600 }] },
    {
      "name": "gust",
      "duration_s": 40,
      "outages": [{ "at_s": 14, "lasts_s": 600 }],
      "gust": { "at_s": 10, "lasts_s": 10, "rise": 0.15 }
    },
    {
      "name": "reclose",
      "duration_s": 60,
      "outages": [{ "at_s": 5, "lasts_s": 0.3 }, { "at_s": 6, "lasts_s": 2 }, { "at_s": 35, "lasts_s": 1 }]
    }
  ],
  "seeds": [1, 2, 3],
  "tides": [
    {
      "name": "spring",
      "seeds": [11, 21, 31],
      "per_year": 353,
      "current": [
        [0, 0.0], [1860, 1.01], [3720, 1.95], [5580, 2.76], [7440, 3.38], [9300, 3.77], [11160, 3.9],
        [13020, 3.77], [14880, 3.38], [16740, 2.76], [18600, 1.95], [20460, 1.01], [22320, 0.0]
      ]
    },
    {
      "name": "middling",
      "seeds": [13, 23, 33],
      "per_year": 706,
      "current": [
        [0, 0.0], [1860, 0.84], [3720, 1.62], [5580, 2.3], [7440, 2.81], [9300, 3.14], [11160, 3.25],
        [13020, 3.14], [14880, 2.81], [16740, 2.3], [18600, 1.62], [20460, 0.84], [22320, 0.0]
      ]
    },
    {
      "name": "neap",
      "seeds": [12, 22, 32],
      "per_year": 353,
      "current": [
        [0, 0.0], [1860, 0.67], [3720, 1.3], [5580, 1.84], [7440, 2.25], [9300, 2.51], [11160, 2.6],
        [13020, 2.51], [14880, 2.25], [16740, 1.84], [18600, 1.3], [20460, 0.67], [22320, 0.0]
      ]
    },
    {
      "name": "surge",
      "seeds": [14, 24],
      "per_year": 0,
      "current": [
        [0, 0.0], [1860, 1.11], [3720, 2.15], [5580, 3.04], [7440, 3.72], [9300, 4.15], [11160, 4.3],
        [13020, 4.15], [14880, 3.72], [16740, 3.04], [18600, 2.15], [20460, 1.11], [22320, 0.0]
      ]
    }
  ],
  "time_step_s": 0.01
}
