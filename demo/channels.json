{
  "frame_period_ms": 500,
  "cycle": [
    [
      {"name": "battery_voltage", "unit": "V", "scale": 2, "offset": 0, "resolution": 0.001,
       "low": 6.8, "high": 8.4},
      {"name": "battery_current", "unit": "mA", "scale": 1, "offset": -2048, "resolution": 1},
      {"name": "battery_temp", "unit": "°C", "scale": 5, "offset": -400, "resolution": 0.1,
       "low": 0, "high": 45}
    ],
    [
      {"name": "panel_x_current", "unit": "mA", "scale": 1, "offset": 0, "resolution": 0.25},
      {"name": "panel_y_current", "unit": "mA", "scale": 1, "offset": 0, "resolution": 0.25},
      {"name": "panel_temp", "unit": "°C", "scale": 1, "offset": 0, "resolution": 0.0625}
    ],
    [
      {"name": "gyro_x", "unit": "°/s", "scale": 7, "offset": 0, "resolution": 0.01},
      {"name": "gyro_y", "unit": "°/s", "scale": 7, "offset": 0, "resolution": 0.01},
      {"name": "gyro_z", "unit": "°/s", "scale": 7, "offset": 0, "resolution": 0.01}
    ],
    [
      {"name": "radio_rssi", "unit": "dBm", "scale": 5, "offset": -1400, "resolution": 0.1},
      {"name": "radio_temp", "unit": "°C", "scale": 5, "offset": -400, "resolution": 0.1,
       "high": 60}
    ],
    [
      {"name": "uptime", "unit": "s", "scale": 1, "offset": 0, "resolution": 1},
      {"name": "boot_count", "scale": 1, "offset": 0, "resolution": 1}
    ]
  ]
}
