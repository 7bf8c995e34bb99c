{
  "name": "bakery", "model": "NanoStation", "latitude": 46.51, "longitude": 7.315,
  "ports": [
    {"name": "wlan0", "type": "station", "mac": "02:00:00:00:06:01", "ssid": "village",
     "neighbors": [{"mac": "02:00:00:00:01:02"}, {"mac": "02:00:00:00:03:01"}]}
  ]
}
