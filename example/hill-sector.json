{
  "name": "hill-sector", "model": "Rocket", "latitude": 46.52003, "longitude": 7.33002,
  "ports": [
    {"name": "eth0", "type": "ethernet", "mac": "02:00:00:00:03:00",
     "addresses": ["10.0.1.2/24"]},
    {"name": "wlan0", "type": "ap", "mac": "02:00:00:00:03:01", "ssid": "village",
     "neighbors": [{"mac": "02:00:00:00:04:01"}, {"mac": "02:00:00:00:05:01"}]}
  ]
}
