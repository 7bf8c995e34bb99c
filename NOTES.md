# Notes

## Open questions
None.

## Rules that must always hold
1. Every port in the dumps is in the inventory exactly once.
2. No port belongs to more than one link.
3. Matching private addresses alone never connect two sites.
4. A radio that could belong to either of two hubs stays unconnected, with both listed.
5. Every connection says what its evidence is.
6. The same dumps give the same inventory, in whatever order they're named.
7. A dump is never skipped or overwritten. If one can't be used, no inventory is written.
8. No cable joins two sites through devices whose radios share a network name.
9. Neither end of a cable hears an Ethernet or `other` port of a third dumped device, unless that device is known to be beyond a cable's reach.
10. The rules on cables change no radio link.

## Other rules
- In a folder, the dumps are the files that end in .json, in any case. Hidden files and subfolders aren't searched, and a subfolder whose own name ends in .json is refused.
- A symbolic link leads out of its folder if any step of its way does, as in `../dumps/a.json`. A full path stays inside if it begins with the folder's real path, or with the path that the command line gives.
- `--out` doesn't replace a file that begins with `{`, unless it's a whole inventory, since it may be a dump that needs mending.
- A MAC address is twelve hex digits, whole or in equal groups of 2, 4 or 6, with one kind of separator: `:`, `-` or `.`.
- Ports of one device may share a MAC address.
- Device names, port names and network names are compared exactly, so case matters.
- A site is named after the first of its devices in the order of their names, and has that device's coordinates.
- A network name that's empty or only whitespace matches nothing.
- A port's neighbors are a scan, and not its current peers. So a station that only one hub overhears is joined to that hub, even if a nearer one lists no neighbors at all.
- A neighbor with no network name may be a hub. So a stranger's hidden network leaves a station unconnected, until its entry is given a name or removed.
- A network name alone makes a guess even if the hub lists only other stations, or if the house next door hears a second hub that has no dump. Two repeaters whose hub has no dump are each guessed to join the other.
- If a hub's dump has a station's network name and the station's scan gives it another, the station is joined, since one MAC address may serve several networks.
- A hub is an access point that two or more dumped stations have joined, even on one house. With one it's a pair, even if it hears more stations that have no dump.
- A neighbor is no candidate for a station if the dumps show that it's the station's own access point, or a port of that network name that isn't an access point.
- Addresses for carrier-grade NAT and for documentation count as private. Loopback, multicast and all-zero addresses match nothing, like link-local ones.
- Links are numbered afresh on each run, so adding a dump may change their names.
