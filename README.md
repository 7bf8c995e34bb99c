# radio-inventory

This command is for volunteers who run a village's wireless network, and have a settings dump from each radio but no record of what's connected to what. It reads the dumps and writes an inventory of sites, devices, cables and wireless links, with the evidence for each connection. Where the dumps don't settle a connection, it leaves the port unconnected and lists the candidates.

## Running it
Build the program, and run it on the six dumps in example/:

    stet build
    tmp/main example --out tmp/inventory.json

That writes [the inventory](#the-inventory), and prints a summary on standard error:

    sites: 5, devices: 6, ports: 11 (4 unconnected)
    cables: 1, pairs: 1, hubs: 1, guessed connections: 0
    bakery wlan0 is unconnected (several_hubs): hill-sector wlan0, school wlan1

The last line says that the bakery's radio could belong to either of two hubs. You can [settle that](#settling-a-doubt) with a mark or a survey.

For your own network, name any number of [dumps](#a-dump), or folders of them, and add any of these options.

| Option | Meaning | Default |
|-|-|-|
| `-o`, `--out FILE` | Where to write. A file that's there is only replaced if it's empty or a whole inventory. It can't be inside a folder that you name. | standard output |
| `--survey FILE` | What volunteers know of sites and links. It may be given only once. | none |
| `--site-meters N` | Devices this near each other share a site. | 25 |
| `--cable-meters N` | The longest cable. | 100 |
| `--radio-meters N` | The longest radio link to guess from a network name. | 30000 |

The command exits with 1 if a dump or the survey can't be used, with 2 for a wrong command line, and with 3 if the inventory couldn't be written.

## A dump
Each device has one JSON file, so a vendor's own export has to be converted first.

```json
{
  "name": "farm", "model": "NanoStation", "latitude": 46.526, "longitude": 7.341,
  "ports": [
    {"name": "eth0", "type": "ethernet", "mac": "02:00:00:00:04:00",
     "addresses": ["192.168.1.1/24"]},
    {"name": "wlan0", "type": "station", "mac": "02:00:00:00:04:01", "ssid": "village",
     "neighbors": [{"mac": "02:00:00:00:03:01", "ssid": "village"}]}
  ]
}
```

- A device needs `name` and `ports`. A port needs `name`, `type` and, unless its type is `other`, `mac`. A neighbor needs `mac`. The rest is optional, and an unknown field is refused.
- A port's type is `ethernet`, `ap` (access point), `station` (a radio that joins an access point) or `other`. Use `other` for a bridge, a VLAN or a mesh radio, which is listed but never linked.
- `ssid` is a wireless network's name. One that has nothing but NUL characters and whitespace counts as none, on a port or a neighbor, though the inventory keeps a port's as it was written.
- `neighbors` lists all that a port hears, whether or not it's connected to it. A neighbor with `"joined": true` is *marked* as a live connection. `false` is the same as no mark, and any other value is refused.
- Coordinates of 0, 0 count as unset. So does the MAC address 00:00:00:00:00:00 on an `other` port, such as a loopback port. Anywhere else it's an address like any other.
- Two dumps can't have the same device name or MAC address, and a device can't have two ports of one name.

## The inventory
The inventory is one JSON object with four lists.

- Each entry in `sites` has a `name`, coordinates and `devices`.
- Each entry in `devices` has a `name`, a `site`, a `model` and coordinates.
- Each entry in `ports` has a `device`, a `name`, the port's settings, and either `link` or `unconnected`.
- Each entry in `links` has a `name`, a `type` and, unless it's a cable, an `ssid`. `from` is the access point, or one end of the cable, and `to` lists the dumped ports that are connected to that. `undecided` lists the unconnected stations that may belong to the link too.

A link's type is `cable`, `pair` or `hub`. A radio link is a `hub` if it has two or more dumped stations, or if its access point marks an address that no dump has. Otherwise it's a `pair`. An access point that no dumped station has joined is in no link.

Each connection in `to` has its length in `meters` if both devices have coordinates, its `evidence`, and a `basis`, which is the first of these that applies.

| Basis | Meaning |
|-|-|
| `surveyed` | The survey confirms it. The evidence begins with the survey's note, or with `confirmed by the survey` if that's missing or blank. |
| `joined` | One of the two radios marks the other. The evidence says so, as in `bakery wlan0 has joined school wlan1`. That line comes first, or second if the survey confirms the connection too. |
| `heard` | One of the two ports lists the other as a neighbor. |
| `guessed` | Only their settings match. |

An `unconnected` port has its `candidates`, and one of these as its `reason`.

| Reason | Meaning |
|-|-|
| `no_candidate` | Nothing in the dumps could be at the other end. |
| `several_hubs` | The station could belong to any of its candidates. |
| `several_ports` | The cable could go to any of them, or they share a switch. |
| `hears_others` | Its settings match one port, but it hears only others. |
| `hub_has_no_dump` | It hears or marks what may be its hub, but no dump describes that. |
| `hub_name_differs` | It hears, marks or is marked by what may be its hub, but their dumps don't have the same network name. |
| `not_mutual` | Its one candidate isn't sure of it, is confirmed to another port, or is a port that it can't be linked to. |
| `may_be_radio` | It would be cabled to its candidate, but that's at another site, and their devices' radios share a network name. |
| `no_sure_station` | The access point's only possible stations are undecided. |

## Settling a doubt

### With a mark
If the bakery's radio says that it has joined the school's, mark that neighbor in example/bakery.json, and run the command again:

    {"mac": "02:00:00:00:01:02", "joined": true}

A station may mark its access point, or an access point its stations, and either is enough.

### With a survey
If no radio says so, but you know that the bakery uses the school's hub, save this as survey.json. Keep it out of the folder of dumps, where it would be taken for a dump and refused.

```json
{"sites": [{"name": "Hill mast", "devices": ["hill-dish", "hill-sector"]}],
 "links": [{"from": {"device": "bakery", "port": "wlan0"},
            "to": {"device": "school", "port": "wlan1"}, "note": "seen from the roof"}],
 "not_links": []}
```

    tmp/main example --survey survey.json --out tmp/inventory.json

Now the bakery is joined, the hill's site has a name, and the summary has a third line:

    sites: 5, devices: 6, ports: 11 (2 unconnected)
    cables: 1, pairs: 2, hubs: 1, guessed connections: 0
    surveyed connections: 1

Each list is optional, and so is `note`. No order matters, even that of `from` and `to`.

- An entry in `sites` makes a site of that name, with just those devices.
- An entry in `links` *confirms* a link between a station and an access point, or between two Ethernet ports. That link is made whatever the dumps say.
- An entry in `not_links` has the same form, and *strikes* a pair of ports of any types, so that neither is the other's candidate. Striking the bakery and hill-sector would also join the bakery to the school, as `heard`.

A survey is refused if it has an unknown field, or any of these, each of which gets a line:
- a device or port that no dump has
- a pair on one device, or given twice, in one list or both
- a confirmed pair of other types than those above
- a station or Ethernet port that's confirmed to two ports
- a device that's listed twice in `sites`
- a site with no devices, or whose name is blank, repeated or begins with `site-`

## How it decides
A survey outranks marks, marks outrank what's merely heard, and that outranks a guess from settings. Two ports are *heard* if either lists the other's MAC address as a neighbor.

The rules below pass over every pair of ports that the survey strikes, even one that's marked, and every pair on one device. A guess is only accepted for a port that lists no neighbors at all, not even struck ones. NOTES.md has the fine points.

### Sites
The survey's sites come first. Of the devices that it doesn't list, those within `--site-meters` of each other share a site, and so do their neighbors in turn, while one without coordinates has a site of its own. The summary points out a site that isn't surveyed if it has no coordinates, or has grown wider than `--site-meters`.

A site has the coordinates of its first device that has any, but distances are always measured between devices' own coordinates.

### Radio links
A station goes by the first of these three that applies to it.

**1. The survey confirms it.** It joins that access point, and is no other's candidate.

**2. It has a mark that counts.** Only the marks in this table count, and the `ssid` in a marked entry makes no difference. Any other marked entry, such as an Ethernet port's, is an ordinary neighbor.

| Mark | If it's the only one, the station |
|-|-|
| A station or an access point marks the other, and their dumps have the same network name. | joins that access point |
| A station marks an address that no dump has. | is `hub_has_no_dump` |
| A station marks an address that other devices' access points have, but none of those has its network name. | is `hub_name_differs` |
| An access point marks a station, but their network names differ, or either has none. | is `hub_name_differs` |
| A station marks an address that another device has, but on no access point. | is `not_mutual`, with each port that has the address as a candidate |

The station has just the marked candidates, whatever else it hears. Those that it could join are listed first, then the other ports in the inventory's order, and then addresses that no dump has. Only the access points among them list the station in turn. Candidates that share an address and can't be joined count as one. With two or more, the station is `several_hubs`.

**3. Otherwise it goes by what it hears.** Its candidates are:
- the access points with its network name that are heard, or if none is, those that aren't known to be beyond `--radio-meters`, as guesses
- a neighbor that it hears under its own network name, even if nobody dumped that or its dump has another name
- a neighbor that it hears under no name, if nobody dumped that or it's an access point whose dump has no name either

It joins its candidate if it has just one, and that's of the first kind. Neither addresses nor being nearer settle a tie.

### Cables
An Ethernet port that the survey confirms has just that cable. Any other has no candidates if its device has no coordinates. Otherwise its candidates are, in this order:
- the Ethernet ports within `--cable-meters` that are heard, or if none is, the Ethernet and `other` ports within that distance that have another address on one of its subnets, as guesses. Between sites only public addresses count, and link-local ones never do.
- the `other` ports within that distance that are heard, unless one of the above is on the same device
- the Ethernet and `other` ports that are heard on devices without coordinates

Two ports are cabled if each is the other's only candidate, unless they're at different sites and both devices have an `ap` or `station` port with the same network name. Such ports would hear each other through the radio link too, so a real cable between them is missed until a survey confirms it.

A MAC address that no dump has is no candidate, so a cable may run through a switch or a router that has no dump. A confirmed cable settles no other: its ends stay other ports' candidates, and a port that's sure of one is `not_mutual`.

## Where a link can be wrong
These follow from the rules, and the summary points out few of them. A survey can strike any such link.

A station may be put on the wrong hub:
- A hub that merely overhears it wins over a nearer one that lists nothing, or whose dump is missing. A dump in a subfolder, or whose name doesn't end in .json, is left out without a word.
- An access point's marks rule nobody out, so a station that it lists with `"joined": false` may still be joined to it.
- Wrong coordinates, as when latitude and longitude are swapped, can put a hub out of range and settle a tie.
- Two repeaters whose hub has no dump are guessed to join each other.
- A survey that's out of date overrules a live mark.

A cable may be listed that isn't there:
- A radio path looks like a cable within a site. It does between near sites too, unless both devices' `ap` or `station` ports share a network name, which homes on two sectors of one mast, or on mesh radios, may not.
- Two radios on one router look cabled to each other if the router has no dump, if it has no coordinates and nobody lists it, or if they list only its access point.
- Homes that have the same rough coordinates, or stand in a row of close houses, are one site, so their reused private addresses can make a cable. A borrowed public range can do that between sites.

## What's proved, and what's tested
The compiler proves these for any dumps and survey once they've been read, and for any distances in the options.

- **Nothing is lost.** Every port is in the inventory exactly once, under its own device, with its type, MAC address, network name and addresses. Every device keeps its name, its model and any coordinates other than 0, 0.
- **No port is in two links,** or twice in one. Each port names its link, or else is listed as unconnected.
- **Private addresses alone never connect two sites.** A link between sites always has a confirmation, a neighbor that was heard, a network name or a public subnet behind it.
- **A radio that has two hubs as candidates stays unconnected, with both listed,** even if one or both have no dump. If both are dumped access points, they list the radio in turn. Without a mark or a confirmation, a station is only joined once every other radio that it lists is ruled out by a network name, a dump or the survey.
- **Marks are followed,** unless the survey confirms the station or strikes the pair. If a station's marks, made or received, all point to one access point of its network name on another device, it joins that one. If they point to two such, it joins neither, and both are listed. It never joins one device while it marks a third, or a third's access point marks it.
- **A survey that's accepted is obeyed.** Its sites have just their own devices, its confirmed links are made, and its struck pairs are never connected. Only the connections that it confirms say `surveyed`.
- **The sites and links are those of "How it decides",** with the fine points in NOTES.md. None is missing and none is added. Each device is listed by its own site, and each link has the right type and network name.
- **Two kinds of false cable are ruled out.** Unless the survey confirms it, no cable joins two sites through devices whose radios share a network name. Nor does either end hear an Ethernet or `other` port of a third dumped device, unless that's struck or known to be too far away.
- **The evidence is true.** A connection has each kind of evidence that applies to its two ports, and no other kind, where a private subnet only applies within a site. That always includes the kind that its `basis` needs, so being at one site is never the only evidence. The `basis` is `joined` just for a marked radio connection that the survey doesn't confirm.
- **The order of the dumps doesn't matter.** The inventory is built from the same data in whatever order they were read.

It proves these of the command, once the command line has been read.

- Dumps are refused if they repeat a device's name, a port's name within a device, or another device's MAC address.
- Nothing is written if a folder couldn't be listed, or if a dump or the survey couldn't be read or parsed.
- A file is only written after its path has passed the checks of `--out`. That those checks are right is only tested.

These are only tested.

- **Reading the input.** That covers the command line, finding the dumps in a folder, symbolic links, JSON, marks, and IP and MAC addresses. It also covers accepting good dumps, refusing just the surveys listed above, and ignoring the order within a survey. Which addresses are public is the standard library's answer.
- **Distances.** The proofs use the program's own formula, which is tested against a second one.
- **The explanations.** These are an unconnected port's reason, its candidates in cases other than those above, and that it lists no others. They're also the words and order of the evidence, a connection's `meters`, whether its `basis` is `heard` or `guessed`, and the summary.
- **The list of sites.** Each site appears once, in the right order and with the right coordinates.
- **What doesn't affect what.** The rules on cables change no radio link, and marks change no cable or site, apart from the links' numbers.
- **The way in and out.** The dumps, the survey and the options are handed to the proved code, and its result is written as JSON, either whole or not at all.

The tests also compare the whole inventory with that of a plain model of these rules, on 21,000 generated villages with and without surveys and marks.

The proofs are about runs that finish. A few things are checked as the program runs, such as indexes, that each connection has a basis and that each unconnected port has a reason. A failure there would stop it without an inventory.

## Large networks
Each station and Ethernet port is compared with every other port, so the time goes by the number of ports, and not of devices. Twice as many ports take four times as long, or more. These times are from one machine.

| Ports | Network | Time |
|-|-|-|
| 10,000 | 5,000 devices with a radio and an Ethernet port each | under a second |
| 40,000 | 20,000 such devices | about 20 seconds |
| 40,000 | The same, if each radio lists 20 hubs and marks none | about 65 seconds |
| 70,000 | 5,000 devices with five Ethernet and nine `other` ports each | about 22 seconds |

Every candidate is listed, so 1,000 Ethernet ports on one subnet at one spot make an inventory of over 100 MB.

## Symbolic links
A symbolic link that leads out of a folder of dumps is refused, so name it directly, as `dumps/*.json` does. A hint for programmers may come before that refusal if the link's full path repeats the folder's relative one, as `/backup/data/dumps/a.json` repeats `data/dumps`. That never happens for a real folder that's given by a single name or by its full path.
