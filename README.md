# Live Telemetry Channel Picker
A full-screen viewer of the housekeeping telemetry in a small satellite's beacon.
