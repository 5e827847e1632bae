{
  "rotor": {
    "blades": 3,
    "hub_radius_m": 1.2,
    "tip_radius_m": 8,
    "sections": [
      { "radius_m": 1.6, "chord_m": 1.70, "twist_deg": 24.0, "foil": "thick" },
      { "radius_m": 2.4, "chord_m": 1.53, "twist_deg": 16.5, "foil": "thick" },
      { "radius_m": 3.2, "chord_m": 1.27, "twist_deg": 11.7, "foil": "thick" },
      { "radius_m": 4.0, "chord_m": 1.07, "twist_deg": 8.5, "foil": "thin" },
      { "radius_m": 4.8, "chord_m": 0.92, "twist_deg": 6.3, "foil": "thin" },
      { "radius_m": 5.6, "chord_m": 0.81, "twist_deg": 4.6, "foil": "thin" },
      { "radius_m": 6.3, "chord_m": 0.72, "twist_deg": 3.5, "foil": "thin" },
      { "radius_m": 6.9, "chord_m": 0.67, "twist_deg": 2.7, "foil": "thin" },
      { "radius_m": 7.4, "chord_m": 0.62, "twist_deg": 2.1, "foil": "thin" },
      { "radius_m": 7.8, "chord_m": 0.59, "twist_deg": 1.7, "foil": "thin" }
    ],
    "foils": {
      "thick": [
        [-180, 0.0, 0.02], [-160, 0.64, 0.19], [-135, 1.0, 0.745], [-90, 0.0, 1.47],
        [-60, -0.87, 1.107], [-45, -1.0, 0.745], [-30, -0.87, 0.382], [-20, -0.64, 0.19],
        [-10, -0.67, 0.031], [-4, -0.1, 0.018], [0, 0.29, 0.014], [4, 0.67, 0.014],
        [8, 1.04, 0.018], [12, 1.43, 0.026], [14, 1.51, 0.039], [18, 1.33, 0.12],
        [24, 1.08, 0.26], [30, 1.03, 0.382], [45, 1.0, 0.745], [60, 0.87, 1.107],
        [90, 0.0, 1.47], [135, -1.0, 0.745], [160, -0.64, 0.19], [180, 0.0, 0.02]
      ],
      "thin": [
        [-180, 0.0, 0.02], [-160, 0.64, 0.19], [-135, 1.0, 0.745], [-90, 0.0, 1.47],
        [-60, -0.87, 1.107], [-45, -1.0, 0.745], [-30, -0.87, 0.382], [-20, -0.64, 0.19],
        [-10, -0.68, 0.026], [-4, -0.05, 0.013], [0, 0.37, 0.009], [4, 0.79, 0.009],
        [8, 1.21, 0.013], [10, 1.42, 0.017], [12, 1.53, 0.029], [16, 1.35, 0.12],
        [24, 1.08, 0.26], [30, 1.03, 0.382], [45, 1.0, 0.745], [60, 0.87, 1.107],
        [90, 0.0, 1.47], [135, -1.0, 0.745], [160, -0.64, 0.19], [180, 0.0, 0.02]
      ]
    }
  },
  "site": {
    "density_kg_m3": 1025,
    "temperature_c": 8,
    "hub_height_m": 15,
    "shear": [[2, 0.75], [6, 0.88], [10, 0.94], [15, 1], [20, 1.04], [30, 1.1]],
    "turbulence_intensity": 0.08,
    "eddy_length_m": 25
  }
}
