#!/usr/bin/env python3
# Runs the built program on a network whose links are known: a chain of towers, each a hub for
# homes that all reuse one private subnet. Then a survey moves each home to the next tower,
# and last, each home hears both towers and marks the next.
# The argument is the number of towers.
import json
import os
import subprocess
import sys

TOWERS = int(sys.argv[1]) if len(sys.argv) > 1 else 50
HOMES = 49


def mac(*parts):
    return "02%04x%04x%02x" % parts


def port(name, kind, own, hears=(), **settings):
    neighbors = [{"mac": other} for other in hears]
    return {"name": name, "type": kind, "mac": own, "neighbors": neighbors, **settings}


def mark(radio, hub):
    with open(f"dumps/{radio}.json") as file:
        dump = json.load(file)

    dump["ports"][0]["neighbors"].append({"mac": hub, "joined": True})
    with open(f"dumps/{radio}.json", "w") as file:
        json.dump(dump, file)


def write_dump(name, tower, step, ports):
    place = {"latitude": 10 + step * 0.0005, "longitude": 10 + tower * 0.02}
    with open(f"dumps/{name}.json", "w") as file:
        json.dump({"name": name, **place, "ports": ports}, file)


def pair(device, name, other, other_name):
    return {"from": {"device": device, "port": name}, "to": {"device": other, "port": other_name}}


def check(connections, *options):
    subprocess.run([os.environ["PROGRAM"], "dumps", "--out", "inventory.json", *options], check=True)
    with open("inventory.json") as file:
        inventory = json.load(file)

    found = [
        (link["type"], link["from"]["device"], end["device"])
        for link in inventory["links"]
        for end in link["to"]
    ]
    assert sorted(found) == sorted(connections)
    assert len(inventory["sites"]) == TOWERS * (HOMES + 1)
    assert len(inventory["ports"]) == TOWERS * (HOMES + 1) * 3
    return inventory


os.mkdir("dumps")
expected, surveyed = set(), set()
survey = {"sites": [], "links": [], "not_links": []}
for tower in range(TOWERS):
    name = f"tower-{tower}"
    stations = [mac(tower, home, 1) for home in range(1, HOMES + 1)]
    write_dump(name, tower, 0, [
        port("sector", "ap", mac(tower, 0, 1), stations, ssid="village"),
        port("east", "ap", mac(tower, 0, 2), ssid=f"backbone-{tower + 1}"),
        port("west", "station", mac(tower, 0, 3), ssid=f"backbone-{tower}"),
    ])
    if tower > 0:
        expected.add(("pair", f"tower-{tower - 1}", name))
        survey["not_links"].append(pair(f"tower-{tower - 1}", "east", name, "west"))

    for home in range(1, HOMES + 1):
        radio, router = f"radio-{tower}-{home}", f"router-{tower}-{home}"
        write_dump(radio, tower, home, [
            port("wlan0", "station", mac(tower, home, 1), [mac(tower, 0, 1)], ssid="village"),
            port("eth0", "ethernet", mac(tower, home, 2), addresses=["192.168.1.20/24"]),
        ])
        write_dump(router, tower, home, [
            port("eth0", "ethernet", mac(tower, home, 3), addresses=["192.168.1.1/24"]),
        ])
        expected |= {("hub", name, radio), ("cable", radio, router)}

        next_tower = f"tower-{(tower + 1) % TOWERS}"
        survey["sites"].append({"name": f"Home {tower}-{home}", "devices": [radio, router]})
        survey["links"].append(pair(radio, "wlan0", next_tower, "sector"))
        survey["not_links"].append(pair(radio, "wlan0", name, "sector"))
        surveyed |= {("hub", next_tower, radio), ("cable", radio, router)}

check(expected)

with open("survey.json", "w") as file:
    json.dump(survey, file)

sites = check(surveyed, "--survey", "survey.json")["sites"]
assert sum(site["name"].startswith("Home ") for site in sites) == TOWERS * HOMES

for tower in range(TOWERS):
    for home in range(1, HOMES + 1):
        mark(f"radio-{tower}-{home}", mac((tower + 1) % TOWERS, 0, 1))

backbone = {connection for connection in expected if connection[0] == "pair"}
links = check(surveyed | backbone)["links"]
assert sum(end["basis"] == "joined" for link in links for end in link["to"]) == TOWERS * HOMES
