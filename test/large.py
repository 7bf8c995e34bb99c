#!/usr/bin/env python3
# Runs the built program on a network whose links are known: a chain of towers, each a hub for
# homes that all reuse one private subnet. The argument is the number of towers.
import json
import os
import subprocess
import sys

TOWERS = int(sys.argv[1]) if len(sys.argv) > 1 else 50
HOMES = 49


def mac(*parts):
    return "02%04x%04x%02x" % parts


def port(name, kind, own, hears=(), **settings):
    neighbors = [{"mac": other} for other in hears]
    return {"name": name, "type": kind, "mac": own, "neighbors": neighbors, **settings}


def write_dump(name, tower, step, ports):
    place = {"latitude": 10 + step * 0.0005, "longitude": 10 + tower * 0.02}
    with open(f"dumps/{name}.json", "w") as file:
        json.dump({"name": name, **place, "ports": ports}, file)


os.mkdir("dumps")
expected = set()
for tower in range(TOWERS):
    name = f"tower-{tower}"
    stations = [mac(tower, home, 1) for home in range(1, HOMES + 1)]
    write_dump(name, tower, 0, [
        port("sector", "ap", mac(tower, 0, 1), stations, ssid="village"),
        port("east", "ap", mac(tower, 0, 2), ssid=f"backbone-{tower + 1}"),
        port("west", "station", mac(tower, 0, 3), ssid=f"backbone-{tower}"),
    ])
    if tower > 0:
        expected.add(("pair", f"tower-{tower - 1}", name))

    for home in range(1, HOMES + 1):
        radio, router = f"radio-{tower}-{home}", f"router-{tower}-{home}"
        write_dump(radio, tower, home, [
            port("wlan0", "station", mac(tower, home, 1), [mac(tower, 0, 1)], ssid="village"),
            port("eth0", "ethernet", mac(tower, home, 2), addresses=["192.168.1.20/24"]),
        ])
        write_dump(router, tower, home, [
            port("eth0", "ethernet", mac(tower, home, 3), addresses=["192.168.1.1/24"]),
        ])
        expected |= {("hub", name, radio), ("cable", radio, router)}

subprocess.run([os.environ["PROGRAM"], "dumps", "--out", "inventory.json"], check=True)
with open("inventory.json") as file:
    inventory = json.load(file)

found = [
    (link["type"], link["from"]["device"], end["device"])
    for link in inventory["links"]
    for end in link["to"]
]
assert sorted(found) == sorted(expected)
assert len(inventory["sites"]) == TOWERS * (HOMES + 1)
assert len(inventory["ports"]) == TOWERS * (HOMES + 1) * 3
