{
  "name": "farm", "model": "NanoStation", "latitude": 46.526, "longitude": 7.341,
  "ports": [
    {"name": "eth0", "type": "ethernet", "mac": "02:00:00:00:04:00",
     "addresses": ["192.168.1.1/24"]},
    {"name": "wlan0", "type": "station", "mac": "02:00:00:00:04:01", "ssid": "village",
     "neighbors": [{"mac": "02:00:00:00:03:01"}]}
  ]
}
