{
  "name": "mill", "model": "NanoStation", "latitude": 46.5265, "longitude": 7.3412,
  "ports": [
    {"name": "eth0", "type": "ethernet", "mac": "02:00:00:00:05:00",
     "addresses": ["192.168.1.20/24"]},
    {"name": "wlan0", "type": "station", "mac": "02:00:00:00:05:01", "ssid": "village"}
  ]
}
