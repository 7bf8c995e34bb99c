# Reviews

The owner has ruled on all of these. The bug is fixed, and so are cases 1, 2, 5 and 8 of the first review and case 6 of the second. The rest keep their answers, and README.md gives those that can make a wrong link.

## 2027-01-08, at f3807ea
One bug, in the command line. None was found in marks.

### What was tried
All of it ran through the built program.
- The 23 cases of examples.jsonl and ticket.jsonl, which match.
- 6,000 random villages with marks, shared MAC addresses and surveys, against a separate model of the ticket's rules on marks. Each was run again without its marks, and with its survey reversed. Nothing disagreed.
- Marks of every kind of port, marks that disagree, and bad values for `joined`.
- Dumps that are empty, cut short, doubled, deeply nested or in UTF-16, or that repeat a field. Odd file names, blank names in Unicode, and 25 kinds of IP address across two sites.
- `--out` onto dumps, surveys, links and a closed or full output. Links and pipes in a folder, the inventory fed back in, and repeated options.
- Up to 20,400 devices, a port with 500,000 marks, and an inventory of 767 MB.

### Bug: given two surveys, it silently skips the first
Say that two volunteers each write a survey. north.json is:

    {"not_links": [{"from": {"device": "mill", "port": "wlan0"}, "to": {"device": "hill-sector", "port": "wlan0"}}]}

south.json is:

    {"sites": [{"name": "Hill mast", "devices": ["hill-dish", "hill-sector"]}]}

Run:

    tmp/main example --survey north.json --survey south.json

**The right answer** is to refuse the command line and write no inventory, or else to obey both. Rule 7 in NOTES.md says that a survey is never skipped, and rule 11 that no struck pair is linked.

**What it did.** It exited with 0 and no warning, and joined `mill wlan0` to `hill-sector wlan0` as `heard`, which is the pair that north.json strikes. With the options swapped, the strike is obeyed and the site "Hill mast" is missing. The first file isn't even read: `--survey missing.json --survey south.json` also exits with 0, where README.md gives 1 for a survey that can't be used.

### For the owner to decide
Each of these was seen. An owner could fairly have wanted it, and most follow the ticket, README.md or NOTES.md, so none is counted as a bug. Those likeliest to mislead come first. Below, hill is an access point on `village`, and home is a station on `village`.

1. **A mark that doesn't count can put a home on the wrong hub, with no warning.** Should these leave it unconnected?
   - The school's access point marks home, but its dump says `Village`, or has no network name. Home is joined to hill, as `heard` if it lists hill, and as `guessed` if it lists nothing. The same mark in home's dump would stop that, as `hub_name_differs`.
   - Home hears hill, and marks an address that the school's dump gives to a port of type `other`, `station` or `ethernet`, as when a mesh radio serves homes too. Home is joined to hill as `heard`.
2. **A hub that marks five stations is a `pair`** if only one of them has a dump, and nothing mentions the other four. The rule was settled when neighbors were only a scan, but marks show that it serves several homes.
3. **An access point's marks rule nobody out.** Hill marks another station, and lists home with `"joined": false`. Home lists nothing, and is joined to hill as `heard`.
4. **Marks that disagree give `several_hubs`,** which is the open question in NOTES.md. So after home moves to the school, an old dump of hill that still marks it leaves it unconnected. So does a marked 00:00:00:00:00:00, which an idle radio may report, and which is listed as a hub with no dump. The summary points out both.
5. **A hidden network whose name is given as NUL characters counts as named.** Some scans report it that way. Home hears hill, and an undumped radio named `"\u0000\u0000\u0000\u0000\u0000\u0000\u0000"`, and is joined to hill. By README.md, `""` there would leave it unconnected. A station and an access point that both have such a name are guessed to be a pair.
6. **A radio link can still be listed as a cable too.** That happens to a pair 20 m apart, and so at one site, whose Ethernet ports share 192.168.1.0/24. It also happens between sites 70 m apart whose Ethernet ports hear each other, if a survey confirms the radio link and the access point's dump has no network name.
7. **A street can become one site,** and then reused addresses make a cable. With a device every 20 m, two that are 80 m apart and have 192.168.1.1/24 and 192.168.1.2/24 are cabled as a guess. The summary does warn of the wide site. A borrowed public range, such as 1.1.1.0/24, cables two sites with no warning.
8. **`--out` replaces a dump in UTF-16, or a survey whose first line is a `//` comment,** if it isn't also named as input. The program can't read either, but it does protect other files that need mending.
9. **A dump in a subfolder, or named school.json.txt, is left out** with no word about the file.
10. **Long scans are slow in a very large network.** 20,000 homes that each list 20 of 400 hubs took 69 s, or 21 s with marks. 5,000 homes that each list 30 of 100 took 2 s.

These limits, which the owner has already accepted, are as described: a hub 20 km away that overhears a home wins over a near one that lists nothing, two repeaters are guessed to join each other, and a cable may run through a router that has no dump.

## 2027-01-09, at da8c61b
No new bug. The one above is still there: given `--survey` twice, it skips the first and exits with 0.

### What was tried
This review looked where the last one didn't. All of it ran through the built program.
- 20,000 random villages with no marks, half with surveys, against a separate model of README.md's and NOTES.md's rules on sites, cables and radio links. Every site, connection, basis, reason and list of candidates agreed. Some villages lay across the date line, or at 0, 0.
- The same villages through builds from before marks (a2fc8f8) and, where there was no survey, from before surveys (43b6864). The inventories and summaries were the same, byte for byte.
- 93 runs that were sent a signal, most of them near the end, and eight runs at once onto one `--out`. The file was always whole, and no stray file was left. A write that hit a limit on file size left a whole inventory too.
- A dump that's rewritten while it's read, which gave the right inventory or exit 1. Pipes for a dump, the inventory and the summary that stall for one or two minutes.
- Empty, misplaced and misspelled options, and odd numbers. 20,000 dumps named one by one, and 5,000 with only 256 open files allowed. Paths that aren't UTF-8, hard links, and links with odd targets.
- Odd coordinates, spellings of MAC and IP addresses, values of the wrong JSON type, control characters in names, and 20 ranges of addresses across two sites.
- A bridged network in which each of 2,000 Ethernet ports hears all the others (2 s), devices with 4,094 VLANs, ports with 4,000 addresses, and a second run onto an inventory of 118 MB.

### For the owner to decide
Each of these was seen, and isn't in the list above. All but 7 and 8 follow the rules as they're written, and none is counted as a bug. Those likeliest to mislead come first. The summary points out none of them, beyond counting guesses and naming a device that has no coordinates.

1. **A radio path is still listed as a cable if it has no shared network name.** A house and a barn are 60 m apart, and their Ethernet ports hear each other over the air. They're cabled as `heard` in both of these cases:
   - The house has joined the hill's `north` sector and the barn its `south` one. Both radio links are in the same inventory.
   - They're linked by mesh radios, which have the type `other` as README.md advises, share a network name and hear each other.
2. **Two radios on a dumped router can still be cabled to each other.**
   - The router has no coordinates. Its bridge is 10.0.0.1/24, the radios are 10.0.0.2/24 and 10.0.0.3/24, and nobody lists neighbors. They're cabled as a guess, even if the survey puts all three at one site.
   - The router is a few meters away, and both radios list it, but by the MAC address of its access point. They list each other too, and are cabled as `heard`.
3. **Rough coordinates merge homes, with no warning.** Two homes that are given the same coordinates, as when those are rounded or copied, are one site. If they have 192.168.1.1/24 and 192.168.1.20/24, they're cabled as a guess. The warning about a wide site can't appear, since this one is 0 m across.
4. **Swapped latitude and longitude settle a tie between hubs.** Home lists nothing, and hill and the school are both near it on `village`. With the school's coordinates swapped, home is guessed to join hill. If home lists just the school, they're linked as `heard` at 5,529 km.
5. **A survey overrules a live mark silently.** The survey confirms home to the school, but home and hill now mark each other. Home is linked to the school, and hill is `no_candidate`. The ticket asks for that order, but nothing tells a volunteer that the survey may be out of date.
6. **A station with no network name is `no_candidate`,** even if it lists hill and hill marks it. So is hill, and the summary has no line for either. README.md explains that reason as "Nothing in the dumps could be at the other end".
7. **A dump that's saved at the `--out` path during a run is replaced.** It was copied there 3 s into a run on 20,000 devices, which exited with 0. Rule 7 in NOTES.md makes no exception for that, but it takes a dump with the inventory's own path.
8. **Time goes by ports, and not devices.** README.md gives about a second for 5,000 devices. With 14 ports each, such as VLANs and a switch's ports, they took 14 s.
