# radio-inventory

Turns the settings dumps of a village network's radios into an inventory of sites, devices, cables and wireless links, with the evidence for each connection. Where the dumps don't settle a connection, it leaves the port unconnected and lists the candidates, until a [mark](#a-mark) or a [survey](#a-survey) settles it.

    stet build
    tmp/main example --out tmp/inventory.json

That writes the inventory, and prints a summary on standard error:

    sites: 5, devices: 6, ports: 11 (4 unconnected)
    cables: 1, pairs: 1, hubs: 1, guessed connections: 0
    bakery wlan0 is unconnected (several_hubs): hill-sector wlan0, school wlan1

Name any number of dumps, or folders of them. A symbolic link that leads out of such a folder is refused, so name it directly, as `dumps/*.json` does. A hint for programmers may come before that refusal if the link's full path repeats the folder's relative one, as `/backup/data/dumps/a.json` repeats `data/dumps`. That never happens for a real folder that's given by a single name or by its full path.

| Option | Meaning | Default |
|-|-|-|
| `-o`, `--out FILE` | Where to write. A file that's there is only replaced if it's empty or a whole inventory. It can't be inside a folder that you name. | standard output |
| `--survey FILE` | What volunteers know of sites and links. It may be given only once. | none |
| `--site-meters N` | Devices this near each other share a site. | 25 |
| `--cable-meters N` | The longest cable. | 100 |
| `--radio-meters N` | The longest radio link to guess from a network name. | 30000 |

It exits with 1 if a dump or the survey can't be used, 2 for a wrong command line, and 3 if the inventory couldn't be written.

## A dump
Each device has one JSON file, so a vendor's own export has to be converted first. There are more in example/.

```json
{
  "name": "farm", "model": "NanoStation", "latitude": 46.526, "longitude": 7.341,
  "ports": [
    {"name": "eth0", "type": "ethernet", "mac": "02:00:00:00:04:00",
     "addresses": ["192.168.1.1/24"]},
    {"name": "wlan0", "type": "station", "mac": "02:00:00:00:04:01", "ssid": "village",
     "neighbors": [{"mac": "02:00:00:00:03:01", "ssid": "village"}]}
  ]
}
```

- A device needs `name` and `ports`. A port needs `name`, `type` and, unless its type is `other`, `mac`. A neighbor needs `mac`. The rest is optional, and an unknown field is refused.
- A neighbor may have `"joined": true`, which [marks](#a-mark) a live connection. `false` is the same as no mark, and any other value is refused.
- A port's type is `ethernet`, `ap` (access point), `station` or `other`. Use `other` for a bridge, a VLAN or a mesh radio, which is listed but never linked.
- Coordinates of 0, 0 count as unset. So does the MAC address 00:00:00:00:00:00 on an `other` port, such as a loopback port. On other types of port, and for a neighbor, it's an address like any other.
- Two dumps can't have the same device name or MAC address, and a device can't have two ports of one name.

## How it decides
These are the rules for what no mark or survey settles.

**Sites.** Devices within `--site-meters` share a site, and so do their neighbors in turn. The summary points out a site that has grown wider than that. A device without coordinates has a site of its own, and no cables.

A port is *heard* if either it or the other port lists the other's MAC address as a neighbor. Ports of one device are never linked. A network name that has nothing but NUL characters and whitespace counts as none, on a port or a neighbor, though a port's entry keeps it as written.

**Radio links.** A station's candidates are the access points with its network name that are heard. If none is, they're those with that name that aren't known to be beyond `--radio-meters`. A neighbor that it hears under that name is a candidate too, even if nobody dumped it or its dump has another name. So is one that it hears under no name, if nobody dumped it or it's an access point whose dump has no name either. The station joins its candidate if it has just one, and both dumps have the name. Neither addresses nor being nearer settle a tie. An access point with one station is a `pair`, and with more it's a `hub`.

**Cables.** An Ethernet port's candidates are the Ethernet ports within `--cable-meters` that are heard. If none is, they're the Ethernet and `other` ports within that distance that have another address on one of its subnets. Between sites, only public addresses count, and link-local ones never do. An `other` port within that distance that's heard is a candidate too, unless one of the above is on its device. Last come the Ethernet and `other` ports that are heard on devices without coordinates, which are never joined. An Ethernet port on such a device has no candidates itself. Two ports are cabled if each is the other's only candidate. A MAC address that no dump has is no rival, so a cable may run through a switch or router that has no dump.

Ethernet ports also hear each other through a radio link. So no cable is made between sites if both devices have an `ap` or `station` port with the same network name. A real cable between such devices is missed.

A connection that wasn't heard is a *guess*. None is made for a station or an Ethernet port that lists only other neighbors.

## A mark
The example's bakery hears two hubs. If its radio says that it has joined the school's, mark that neighbor in bakery.json:

    {"mac": "02:00:00:00:01:02", "joined": true}

A station may mark its access point, or an access point its stations, and either is enough. The entry's own `ssid` makes no difference to a mark. These marks count:

| Mark | The station |
|-|-|
| A station or an access point marks the other. They're on different devices, and their dumps have the same network name. | joins that access point |
| A station marks an address that no dump has. | is `hub_has_no_dump` |
| A station marks an address that other devices' access points have, but none of those has its network name. | is `hub_name_differs` |
| Another device's access point marks a station, but their network names differ, or either has none. | is `hub_name_differs` |
| A station marks an address that another device has, but on no access point. | is `not_mutual`, with each port that has the address as a candidate |

The station then has just the marked candidates, whatever else it hears: first those that it could join, then the other ports in the inventory's order, and then addresses that no dump has. Only the access points among them list it in turn. With two or more it stays unconnected as `several_hubs`, unless they all have one address and none can be joined. Any other marked entry, such as an Ethernet or `other` port's, is an ordinary neighbor, so marks change no cable and no site.

A radio link is a `hub` if its access point marks an address that no dump has, even with one station in `to`, which lists only those that were dumped. An access point that no dumped station has joined stays unconnected.

A marked connection's `basis` is `joined`. Its evidence begins with the kind `joined`, as in `bakery wlan0 has joined school wlan1`.

A survey outranks marks. A struck pair's mark is ignored. A confirmed station keeps its link and basis, and if that pair is marked, the `joined` evidence comes just after `surveyed`.

## A survey
If no radio says which hub the bakery uses, but you know that it's the school's, save this as survey.json. Keep it out of the folder of dumps, where it would be taken for one.

```json
{"sites": [{"name": "Hill mast", "devices": ["hill-dish", "hill-sector"]}],
 "links": [{"from": {"device": "bakery", "port": "wlan0"},
            "to": {"device": "school", "port": "wlan1"}, "note": "seen from the roof"}],
 "not_links": []}
```

    tmp/main example --survey survey.json --out tmp/inventory.json

Now the bakery is joined, the hill's site has a name, and the summary has a third line:

    sites: 5, devices: 6, ports: 11 (2 unconnected)
    cables: 1, pairs: 2, hubs: 1, guessed connections: 0
    surveyed connections: 1

Each list is optional, and so is `note`. Entries in `not_links` have the form of those in `links`. No order matters, even of `from` and `to`.

**`sites`.** A surveyed site has its given name and just the devices listed, and the summary gives no warning about it. Other devices are grouped as if those weren't there, and every rule about sites uses the result. A site has the coordinates of its first device that has any. Distances still come from devices' own coordinates, so a device with none gets only confirmed cables.

**`links`.** An entry *confirms* a link between a station and an access point, or two Ethernet ports, whatever the dumps say. Its `basis` is `surveyed`. Its evidence begins with the kind `surveyed`, which has the note, or `confirmed by the survey` if that's missing or blank. A confirmed station counts toward a `hub`, and is no other access point's candidate. A confirmed cable settles no other: its ends stay other ports' candidates, and a port that's sure of one is `not_mutual`.

**`not_links`.** An entry *strikes* a pair of ports of any types. Neither is the other's candidate, and the usual rules apply to what's left. So striking the bakery and hill-sector would also join it to the school, as `heard`. If no heard candidate is left, guesses are tried, but a port that lists only a struck neighbor still gets none.

A survey is refused if it has an unknown field, or any of these, each of which gets a line:
- a device or port that no dump has
- a pair on one device, or given twice, in one list or both
- a confirmed pair of other types than those above
- a station or Ethernet port that's confirmed to two ports
- a device that's listed twice in `sites`
- a site with no devices, or whose name is blank, repeated or begins with `site-`

## Where a link can be wrong
These follow from the rules, and the summary points out few of them. A survey can strike any such link.

A station may be put on the wrong hub:
- A hub that merely overhears it wins over a nearer one that lists nothing, or whose dump is missing. A dump in a subfolder, or whose name doesn't end in .json, is left out without a word.
- An access point's marks rule nobody out, so a station that it lists with `"joined": false` may still be joined to it.
- Wrong coordinates, as when latitude and longitude are swapped, can put a hub out of range and settle a tie.
- Two repeaters whose hub has no dump are guessed to join each other.
- A survey that's out of date overrules a live mark.

A cable may be listed that isn't there:
- A radio path looks like a cable within a site. It does between near sites too, unless both devices' `ap` or `station` ports share a network name, which homes on two sectors of one mast, or on mesh radios, may not.
- Two radios on one router look cabled to each other if the router has no dump, if it has no coordinates and nobody lists it, or if they list only its access point.
- Homes that have the same rough coordinates, or stand in a row of close houses, are one site, so their reused private addresses can make a cable. A borrowed public range can do that between sites.

## The inventory
It's one JSON object with four lists.

- `sites`: `name`, coordinates and `devices`.
- `devices`: `name`, `site`, `model` and coordinates.
- `ports`: `device`, `name`, the port's settings, and either `link` or `unconnected`, which has a `reason` and `candidates`.
- `links`: `name`, `type` (`cable`, `pair` or `hub`), `ssid` (never on a cable), `from` (the access point, or one end of the cable) and `to`. Each port in `to` has its `basis` (`joined`, `heard`, `guessed` or `surveyed`), `meters` and `evidence`. `undecided` lists the unconnected stations that may belong to the link too.

| Reason | Meaning |
|-|-|
| `no_candidate` | Nothing in the dumps could be at the other end. |
| `several_hubs` | The station could belong to any of its candidates. |
| `several_ports` | The cable could go to any of them, or they share a switch. |
| `hears_others` | Its settings match one port, but it hears only others. |
| `hub_has_no_dump` | It hears or marks what may be its hub, but no dump describes that. |
| `hub_name_differs` | It hears, marks or is marked by what may be its hub, but their dumps don't have the same network name. |
| `not_mutual` | Its one candidate isn't sure of it, is confirmed to another port, or is a port that it can't be linked to. |
| `may_be_radio` | It would be cabled to its candidate, but that's at another site, and their devices' radios share a network name. |
| `no_sure_station` | The access point's only possible stations are undecided. |

## What's proved, and what's tested
Proved, for any dumps and survey once they've been read, and any distances in the options:
- **Ports.** The inventory has one entry for each port of each dump, under its own device, with its type, MAC address, network name and addresses. Each device has its dump's name, model and coordinates, unless both are 0.
- **One link at most.** No port is in the `from` or `to` of two links, or twice in one, whatever the survey says. A port names the link that it's in, and has `unconnected` just when it's in none.
- **The survey.** If it's accepted, each of its sites is in the inventory with just its devices, each confirmed link is made and says `surveyed`, and no other connection says so. No connection is between a struck pair. No pair is treated as confirmed or struck unless the survey names it.
- **Sites.** Two devices that the survey doesn't list share a site just when a chain of such devices, each near the next, joins them. Each device is listed by the site that it names, and by none of another name.
- **Private addresses.** A link between two of the inventory's sites rests on more than private addresses: a confirmation, a neighbor that was heard, a network name or a public subnet. So does a link between two devices that neither a surveyed site nor a chain of near devices joins.
- **Two hubs.** A station that isn't confirmed, and has two hubs as candidates, is in no link, and both are listed on its port, even if one or both have no dump. If both have one, each that's an access point lists the station too, as a candidate or under `undecided`. No cable has anything under `undecided`. Unless its connection is confirmed or marked, a station is only joined if every other radio that it lists is ruled out, by a network name, a dump or a struck pair. An access point with another network name, or none, doesn't become a candidate by listing the station without a mark.
- **Marks.** Here a *marked hub* is an access point on another device that has the station's network name, where either marks the other. Unless the survey confirms the station or strikes the pair:
  - A station with just one marked hub joins it, whatever else it hears, if it marks no other address and no other access point marks it.
  - A station with two marked hubs is in no link, and both are listed. One that has a marked hub never joins another.
  - A station never joins one access point while another marks it, unless that's on its own device.
  - A station never joins an access point while it marks another address, unless its own device has that address, or the survey strikes the station and a port that has it.
- **Links.** Every link that "How it decides", "A mark" and "A survey" give is made, and no other, apart from the exceptions under "Other rules" in NOTES.md. Each has the right type, where a `hub` has two or more dumped stations, or its access point marks an address that no dump has. A radio link has its access point's network name, and a cable has none. Neither end of an unconfirmed cable hears an Ethernet or `other` port of a third dumped device, unless that pair is struck or the device is known to be beyond a cable's reach. No unconfirmed cable joins two sites through devices whose radios share a network name.
- **Evidence.** A connection has each kind of evidence that's true of its two ports, and no other kind, though a private subnet is only evidence within a site. It always has the kind that its `basis` needs, so never just `same_site`. A radio connection has `joined` evidence just when one of its two ports marks the other, and then its `basis` is `joined`, unless it's confirmed. No other connection says `joined`.
- **Order.** The inventory is built from the same data, in whatever order the dumps were read.

Proved of the command, once its command line has been read:
- Dumps that repeat a device's name, a port's name within a device or another device's MAC address aren't accepted.
- Nothing is written if a folder couldn't be listed, or a dump or the survey couldn't be read or parsed.
- A file is only written once its path has passed the checks that it isn't among the dumps, and holds nothing but an inventory.

The proofs stop at these, which are only tested:
- Reading the command line, which includes refusing a second `--survey`.
- Finding the dumps in a folder, telling which symbolic links lead out of it, and reading their JSON, marks, addresses and MAC addresses, which includes dropping an `other` port's MAC address of all zeros. Which addresses are public is the standard library's answer.
- The distance in meters between two coordinates. The proofs use the program's own formula, which is tested against a second one.
- Reading the survey's JSON, that a survey is refused for just the problems listed above, and the lines that say so.
- That the order within a survey doesn't matter.
- That good dumps are accepted, and that the checks of `--out` are right.
- Handing the dumps, the survey's path and the options to the proved code, and writing its result as JSON, all or nothing.
- Which reason an unconnected port gets, the candidates that are listed in cases other than those above, and that no others are.
- The words and order of the evidence, including a survey's note, whether a connection that was heard says so in its `basis`, and its `meters`.
- That the radio links are the same with and without Ethernet ports to cable.
- That the cables and sites are the same with and without marks, apart from the links' numbers, and that the rules on marks change nothing for dumps that have none.
- That a site is listed just once, the order of sites, their coordinates, and the summary.

The whole inventory is compared with a plain model on 5,000 generated villages, 8,000 with surveys, and 8,000 with marks, half of which have surveys too. They have several IPv4 and IPv6 addresses on a port, shared MAC addresses, blank network names and varied options.

The proofs are about runs that finish. Indexes, and that each linked port has a basis, are checked as the program runs, and a failure there would stop it without an inventory.

Every pair of ports is compared, so 5,000 devices with one or two ports each take about a second, and 20,000 about 12 to 16 seconds, with or without a survey. Long lists of neighbors take more: about 70 seconds if each of the 20,000 lists 20 hubs and marks none. Every candidate is listed, so 1,000 devices on one subnet at one spot make an inventory of over 100 MB.
