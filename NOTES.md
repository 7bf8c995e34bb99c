# Notes

## Rules that must always hold
1. Every port in the dumps is in the inventory exactly once, and belongs to at most one link, whatever the survey says.
2. Matching private addresses alone never connect two sites.
3. A radio that could belong to either of two hubs stays unconnected, with both listed.
4. Every connection says what its evidence is. A radio connection has `joined` evidence just when one of its two ports marks the other.
5. The same dumps and survey give the same inventory, in whatever order the dumps are named or the survey is written.
6. A dump or a survey is never skipped or overwritten. If one can't be used, no inventory is written. `--out` replaces only what it finds empty or a whole inventory.
7. No cable joins two sites through devices whose radios share a network name.
8. Neither end of a cable hears an Ethernet or `other` port of a third dumped device, unless that device is known to be beyond a cable's reach.
9. The rules on cables change no radio link, and marks change no cable and no site.
10. An inventory has every site and confirmed link of the survey, no other connection says `surveyed`, and no struck pair is linked.
11. Unless the survey rules otherwise, a station never joins one device while it marks a third, or a third's access point marks it.

Rules 2, 3, 7 and 8 are read with the survey's sites, and give way only for the pairs that it names. In rule 3, a station with a mark that counts could belong only to a marked hub.

## Other rules

### Files
- In a folder, the ending .json may be in any case. Hidden files are left out, and a subfolder whose own name ends in .json is refused.
- A symbolic link leads out of its folder if any step of its way does, as in `../dumps/a.json`. A full path stays inside if it begins with the folder's real path, or with the path that the command line gives.
- A survey is only read once the dumps are good, and `--out` is checked after both.
- A whole inventory has all four lists, and entries such as the program writes, in any layout. `--out` refuses one that was given a field of its own, since it may be a survey in the making, and a file that it can't read.
- `--out /dev/stdout` and `/dev/stderr` replace nothing, so they may go to a log that isn't empty. But a file that begins with `{` and is no inventory is refused, since it may be a dump or a survey.

### Names and addresses
- Device names, port names, site names and network names are compared exactly, so case matters.
- A site's devices are in the order of their names, and unless it's surveyed, it's named after the first.
- Links are numbered afresh on each run, so adding a dump or a mark may change their names, even a cable's.
- A MAC address is twelve hex digits, whole or in equal groups of 2, 4 or 6, with one kind of separator: `:`, `-` or `.`.
- Addresses for carrier-grade NAT and for documentation count as private. Loopback, multicast and all-zero addresses match nothing, like link-local ones.
- Ports of one device may share a MAC address. A neighbor's entry names the address, so it stands for each of those ports, and a survey has to strike them one by one:
  - A station that marks an address which two access points have under its network name is `several_hubs`, even if one of them marks it back.
  - An access point that marks an address marks each station that has it, so one of those on another network is `hub_name_differs`.
  - If a hub's dump has a station's network name and the station's scan gives its address another, the station is still joined.
  - Striking every port that has an address rules it out for the station, even if none is an access point.
  - Striking a hub doesn't make a candidate of another port that has its address and is no access point of the station's network name, even if the station marks the address. But striking an Ethernet port does make a rival of a bridge that's heard on its device.

### Radio links
- A network name alone makes a guess even if the hub lists only other stations, or if the house next door hears a second hub that has no dump.
- A neighbor is no candidate for a station if the dumps show that it's the station's own access point. Unless it's marked, nor is a port of that network name that isn't an access point.
- A neighbor that's listed twice is marked if either entry is.
- A station's own mark counts for no more than an access point's, so marks that disagree give `several_hubs`. That holds even for two access points of one device.
- A station with no network name never joins by a mark, but marks still give it candidates.

### Surveys
- Striking two stations doesn't stop them from joining the same hub, since neither is connected to the other.
- A confirmed radio link has its access point's network name, even if that's blank or the station has another.
- If a device has no coordinates, no surveyed site and a confirmed cable, the summary says that it has "only confirmed cables", in place of "no cables".
