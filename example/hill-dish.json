{
  "name": "hill-dish", "model": "LiteBeam", "latitude": 46.52, "longitude": 7.33,
  "ports": [
    {"name": "eth0", "type": "ethernet", "mac": "02:00:00:00:02:00",
     "addresses": ["10.0.1.1/24"],
     "neighbors": [{"mac": "02:00:00:00:03:00"}]},
    {"name": "wlan0", "type": "station", "mac": "02:00:00:00:02:01", "ssid": "backbone",
     "neighbors": [{"mac": "02:00:00:00:01:01"}]}
  ]
}
