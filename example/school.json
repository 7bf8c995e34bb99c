{
  "name": "school", "model": "LiteBeam", "latitude": 46.5, "longitude": 7.3,
  "ports": [
    {"name": "wlan0", "type": "ap", "mac": "02:00:00:00:01:01", "ssid": "backbone",
     "neighbors": [{"mac": "02:00:00:00:02:01"}]},
    {"name": "wlan1", "type": "ap", "mac": "02:00:00:00:01:02", "ssid": "village"}
  ]
}
