# Notes

## Open questions
None.

## Rules that must always hold
1. Every port in the dumps is in the inventory exactly once.
2. No port belongs to more than one link, whatever the survey says.
3. Matching private addresses alone never connect two sites.
4. A radio that could belong to either of two hubs stays unconnected, with both listed.
5. Every connection says what its evidence is.
6. The same dumps and survey give the same inventory, in whatever order the dumps are named or the survey is written.
7. A dump or a survey is never skipped or overwritten. If one can't be used, no inventory is written. `--out` replaces only what it finds empty or a whole inventory.
8. No cable joins two sites through devices whose radios share a network name.
9. Neither end of a cable hears an Ethernet or `other` port of a third dumped device, unless that device is known to be beyond a cable's reach.
10. The rules on cables change no radio link.
11. An inventory has every site and confirmed link of the survey, and no struck pair is linked.
12. Only confirmed connections say `surveyed`.
13. Dumps with no marks give the same inventory as they did before there were marks, unless a blank network name has a NUL character.
14. A radio connection has `joined` evidence just when one of its two ports marks the other.
15. Marks change no cable and no site.
16. Unless the survey rules otherwise, a station never joins one device while it marks a third, or a third's access point marks it.

Rules 3, 4, 8 and 9 are read with the survey's sites, and give way only for the pairs that it names. In rule 4, a station with a mark that counts could belong only to a marked hub.

## Other rules
- In a folder, the dumps are the files that end in .json, in any case. Hidden files and subfolders aren't searched, and a subfolder whose own name ends in .json is refused.
- A symbolic link leads out of its folder if any step of its way does, as in `../dumps/a.json`. A full path stays inside if it begins with the folder's real path, or with the path that the command line gives.
- A whole inventory has all four lists, and entries such as the program writes, in any layout. `--out` refuses one that was given a field of its own, since it may be a survey in the making, and a file that it can't read.
- `--out /dev/stdout` and `/dev/stderr` replace nothing, so they may go to a log that isn't empty, unless it begins with `{` and is no inventory.
- A MAC address is twelve hex digits, whole or in equal groups of 2, 4 or 6, with one kind of separator: `:`, `-` or `.`.
- Ports of one device may share a MAC address.
- Device names, port names, site names and network names are compared exactly, so case matters.
- A site's devices are in the order of their names. It has the coordinates of the first that has any, and unless it's surveyed, it's named after the first.
- A port's unmarked neighbors are a scan, and not its current peers. So a station that only one hub overhears is joined to that hub, even if a nearer one lists no neighbors at all.
- A neighbor with no network name may be a hub. So a stranger's hidden network leaves a station unconnected, until its entry is given a name or removed.
- A network name alone makes a guess even if the hub lists only other stations, or if the house next door hears a second hub that has no dump. Two repeaters whose hub has no dump are each guessed to join the other.
- If a hub's dump has a station's network name and the station's scan gives it another, the station is joined, since one MAC address may serve several networks.
- Two dumped stations make a hub, even on one house. One makes a pair, even if the access point hears more without marking them, or marks dumped ports that haven't joined it.
- A neighbor is no candidate for a station if the dumps show that it's the station's own access point. Unless it's marked, nor is a port of that network name that isn't an access point.
- Addresses for carrier-grade NAT and for documentation count as private. Loopback, multicast and all-zero addresses match nothing, like link-local ones.
- Links are numbered afresh on each run, so adding a dump or a mark may change their names, even a cable's.
- A survey stays out of a folder of dumps. A .json file there is taken for a dump and refused, even if `--survey` names it.
- A survey is only read once the dumps are good, and `--out` is checked after both.
- Striking every port that has a MAC address rules that address out for the station, even if none is an access point.
- Striking a hub doesn't make a candidate of another port that has its MAC address and is no access point of the station's network name, even if the station marks the address. But striking an Ethernet port does make a rival of a bridge that's heard on its device.
- Striking two stations doesn't stop them from joining the same hub, since neither is connected to the other.
- A confirmed radio link has its access point's network name, even if that's blank or the station has another.
- If a device has no coordinates, no surveyed site and a confirmed cable, the summary says that it has "only confirmed cables", in place of "no cables".
- `"joined": null` is refused. An address that's listed twice is marked if either entry is.
- A mark names an address, and not a port. So a station that marks one which two access points have under its network name is `several_hubs`, even if one of them marks it back.
- Likewise, an access point that marks an address marks each station that has it, so one of those on another network is `hub_name_differs`.
- A station's own mark counts for no more than an access point's, so marks that disagree give `several_hubs`. That holds even for two access points of one device.
- A station with no network name never joins by a mark, but marks still give it candidates.
- A confirmed pair that's marked has `joined` evidence even if its network names differ.
