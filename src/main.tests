// These tests run the real main on a simulated machine.
import file_details
import json
import server/scenarios {
  CommandResult, check_all_or_nothing, read_file, read_file_bytes, run_command, start_command,
  write_file,
}
import ./surveys { Survey }
import ./samples { ap, device, ethernet, pair, station }
import ./villages

const barn = `{"name": "barn", "ports": [{"name": "br0", "type": "other"}]}`
const hill = `{"name": "hill", "ports": [{"name": "lo", "type": "other"}]}`

fn with_tool(scene: fn()) {
  files = [("dumps/1.json", hill), ("dumps/2.JSON", barn), ("dumps/._1.json", ""), ("etc/a", "")]
  scenarios.run(
    main,
    autostart: false,
    files: files.map(((name, text)) => (name, text.bytes)),
    scene,
  )
}

const example = embed "../example/"

// The working folder holds the example's dumps.
fn with_example(scene: fn()) { scenarios.run(main, autostart: false, files: example, scene) }

fn refusal(problems: [Str]) -> CommandResult {
  CommandResult { exit_code: 1, stderr: problems.map(line => "radio-inventory: {line}\n").join("") }
}

// The command line is refused for this reason.
fn expect_refused(arguments: Str, reason: Str) {
  result = run_command(arguments)
  expect result.exit_code == 2 and result.stdout == "" and result.stderr.contains(reason)
}

test "a folder and its files in any order give the same inventory" with scenarios {
  with_tool(() => {
    whole = run_command("dumps")
    ports = json.decode<inventory.Inventory>(whole.stdout).ports
    expect ports.map(port => "{port.device} {port.name}") == ["barn br0", "hill lo"]
    expect run_command("dumps/2.JSON dumps/1.json") == whole
    expect run_command("dumps/") == whole

    expect run_command("dumps -o out.json") == CommandResult { stderr: whole.stderr }
    expect read_file("out.json") == whole.stdout
  })
}

const tower = `
  {"name": "tower", "model": "Rocket", "latitude": 46.5, "longitude": -7.25, "ports": [
    {"name": "wlan0", "type": "ap", "mac": "0200.0000.0001", "ssid": "village",
     "addresses": ["10.0.0.1/24", "FD00::1/64"]}]}
  `

const home = `
  {"name": "home", "latitude": 46.51, "longitude": -7.25, "ports": [
    {"name": "wlan0", "type": "station", "mac": "020000000002", "ssid": "village"},
    {"name": "wlan1", "type": "station", "mac": "020000000003", "ssid": "village",
     "neighbors": [{"mac": "020000000009", "ssid": "village"}]}]}
  `

const tower_and_home = `
  {
    "sites": [
      {"name": "site-home", "latitude": 46.51, "longitude": -7.25, "devices": ["home"]},
      {"name": "site-tower", "latitude": 46.5, "longitude": -7.25, "devices": ["tower"]}],
    "devices": [
      {"name": "home", "site": "site-home", "latitude": 46.51, "longitude": -7.25},
      {"name": "tower", "site": "site-tower", "model": "Rocket",
       "latitude": 46.5, "longitude": -7.25}],
    "ports": [
      {"device": "home", "name": "wlan0", "type": "station", "mac": "02:00:00:00:00:02",
       "ssid": "village", "addresses": [], "link": "link-1"},
      {"device": "home", "name": "wlan1", "type": "station", "mac": "02:00:00:00:00:03",
       "ssid": "village", "addresses": [],
       "unconnected": {"reason": "several_hubs", "candidates": [
         {"device": "tower", "port": "wlan0", "mac": "02:00:00:00:00:01"},
         {"mac": "02:00:00:00:00:09"}]}},
      {"device": "tower", "name": "wlan0", "type": "ap", "mac": "02:00:00:00:00:01",
       "ssid": "village", "addresses": ["10.0.0.1/24", "fd00::1/64"], "link": "link-1"}],
    "links": [
      {"name": "link-1", "type": "pair", "ssid": "village",
       "from": {"device": "tower", "port": "wlan0"},
       "to": [{"device": "home", "port": "wlan0", "basis": "guessed", "meters": 1112,
         "evidence": [{"kind": "same_ssid", "detail": "both are on the network village"}]}],
       "undecided": [{"device": "home", "port": "wlan1"}]}]}
  `

test "every field of the document is written, under the name that an importer expects"
    with scenarios {
  with_tool(() => {
    write_file("tower.json", tower)
    write_file("home.json", home)
    written = run_command("tower.json home.json").stdout
    expect json.pretty(written) == json.pretty(tower_and_home)
  })
}

test "the example village, and each option's effect on it" with scenarios {
  with_example(() => {
    result = run_command(".")
    expect result.exit_code == 0
    expect result.stderr.lines() == [
      "sites: 5, devices: 6, ports: 11 (4 unconnected)",
      "cables: 1, pairs: 1, hubs: 1, guessed connections: 0",
      "bakery wlan0 is unconnected (several_hubs): hill-sector wlan0, school wlan1",
    ]

    expect json.parse(result.stdout)
      .at("links")
      .item(1)
      .json()
      .contains(
        `"type":"hub","ssid":"village","from":{"device":"hill-sector","port":"wlan0"},"to":[{"device":"farm","port":"wlan0","basis":"heard","meters":1071,`
      )

    // The farm and the mill are 58 m apart, and both use 192.168.1.0/24.
    expect run_command(". --site-meters 60").stderr.contains("cables: 2,")
    expect run_command(". --cable-meters 3").stderr.contains("cables: 0,")

    write_file(
      "inn.json",
      `{"name": "inn", "latitude": 46.49, "longitude": 7.3, "ports": [{"name": "wlan0", "type": "station", "mac": "020000000701", "ssid": "village"}]}`,
    )
    expect run_command(".").stderr.contains("inn wlan0 is unconnected (several_hubs)")
    expect run_command(". --radio-meters 2000").stderr
      .contains("pairs: 2, hubs: 1, guessed connections: 1")
  })
}

test "all three distances may be given at once" with scenarios {
  all_dumps = [
    device("row1", 0, [ethernet(1, "192.168.1.1/24")]),
    device("row2", 35, [ethernet(2, "192.168.1.2/24"), station(3, "village")]),
    device("row3", 70, [ethernet(4, heard: [1])]),
    device("hill", 1000, [ap(5, "village")]),
    device("ridge", 5000, [ap(6, "village")]),
  ]

  with_tool(() => {
    for dump in all_dumps { write_file("row/{dump.name}.json", json.encode(dump)) }
    result = run_command("row --site-meters 40 --cable-meters=50 --radio-meters 2000")
    expect result.stderr.lines() == [
      "sites: 3, devices: 5, ports: 6 (2 unconnected)",
      "cables: 1, pairs: 1, hubs: 0, guessed connections: 2",
      "site-row1 is 70 m across, and may be several homes (see --site-meters)",
    ]

    links = json.decode<inventory.Inventory>(result.stdout).links
    expect links.map(link => (link.from.device, link.to[0].device, link.to[0].meters))
      == [("hill", "row2", 965), ("row1", "row2", 35)]
  })
}

test "the bakery is still between two hubs when the school's dump is missing" with scenarios {
  with_example(() => {
    expect run_command("bakery.json hill-sector.json").stderr.lines().last()
      == "bakery wlan0 is unconnected (several_hubs): hill-sector wlan0, 02:00:00:00:01:02 (no dump)"
  })
}

test "a mark settles the example's bakery, and `false` is the same as none" with scenarios {
  with_example(() => {
    before = run_command(".")
    bakery = read_file("bakery.json") else panic("it's in the example")
    write_file("bakery.json", bakery.replace(`01:02"`, `01:02", "joined": false`))
    expect run_command(".") == before

    write_file("bakery.json", bakery.replace(`01:02"`, `01:02", "joined": true`))
    result = run_command(".")
    expect result.stderr.lines() == [
      "sites: 5, devices: 6, ports: 11 (2 unconnected)",
      "cables: 1, pairs: 2, hubs: 1, guessed connections: 0",
    ]

    connection = json.parse(result.stdout).at("links").item(3).at("to").item(0).json()
    expect connection.starts_with(`{"device":"bakery","port":"wlan0","basis":"joined",`)
    expect connection.contains(
      `"evidence":[{"kind":"joined","detail":"bakery wlan0 has joined school wlan1"},`
    )
  })
}

test "an empty survey changes nothing in the inventory" with scenarios {
  with_example(() => {
    write_file("survey", each(`{}`, "\u{feff}\{\"sites\": []}"))
    result = run_command(". --survey survey")
    expect result.exit_code == 0 and result.stdout == run_command(".").stdout
    expect result.stderr.lines()[2] == "surveyed connections: 0"
  })
}

// This is README.md's survey.
const bakery_survey = `
  {"sites": [{"name": "Hill mast", "devices": ["hill-dish", "hill-sector"]}],
   "links": [{"from": {"device": "bakery", "port": "wlan0"},
              "to": {"device": "school", "port": "wlan1"}, "note": "seen from the roof"}],
   "not_links": []}
  `

test "a survey settles the example's bakery" with scenarios {
  with_example(() => {
    write_file("survey", bakery_survey)
    expect run_command(". --survey survey").stderr.lines() == [
      "sites: 5, devices: 6, ports: 11 (2 unconnected)",
      "cables: 1, pairs: 2, hubs: 1, guessed connections: 0",
      "surveyed connections: 1",
    ]

    not_links = [pair("bakery wlan0 hill-sector wlan0")]
    write_file("survey", json.encode(Survey { not_links }))
    found = json.decode<inventory.Inventory>(run_command(". --survey survey").stdout)
    expect found.links.last().map(link => (link.from.port, link.to[0].device, link.to[0].basis))
      == ("wlan1", "bakery", :heard)
  })
}

test "a survey can't give the bakery two hubs, or name a port that the school lacks"
    with scenarios {
  confirmed = pair("bakery wlan0 school wlan1")
  links = [confirmed, pair("hill-sector wlan0 bakery wlan0")]
  with_example(() => {
    write_file("survey", json.encode(Survey { links }))
    expect run_command(". --survey survey")
      == refusal(["survey: bakery wlan0 is confirmed to both school wlan1 and hill-sector wlan0"])

    write_file("survey", json.encode(Survey { not_links: [pair("bakery wlan0 school wlan9")] }))

    expect run_command(". --survey survey")
      == refusal(["survey: the device school has no port wlan9"])
  })
}

test "a survey that can't be used is refused, with its name on each line" with scenarios {
  with_tool(() => {
    command = "dumps --survey s.json -o out.json"
    expect run_command(command) == refusal(["s.json: no such file or folder"])

    write_file("s.json", `{"site": []}`)
    expect run_command(command)
      == refusal(["s.json: line 1: site isn't allowed here. Did you mean sites?"])

    write_file("s.json", `{"sites": [{"name": "A"}, {"name": "B", "devices": ["mill"]}]}`)
    expect run_command(command)
      == refusal([`s.json: the site "A" has no devices`, "s.json: no dump has the device mill"])
    expect read_file("out.json") is none
  })
}

test "two surveys are refused" with scenarios {
  with_example(() => {
    not_links = [pair("mill wlan0 hill-sector wlan0")]
    write_file("north", json.encode(Survey { not_links }))
    write_file("south", `{"sites": [{"name": "Hill mast", "devices": ["hill-sector"]}]}`)
    expect_refused(". --survey north --survey south", "--survey may be given only once")
  })
}

// Each of the two surveys puts the device of its own name at a site of that name.
type Surveyed = barn | hill

// The words may stand in any order, so `place` says where this option goes among the others.
data SurveyOption { device: Surveyed, has_equals: Bool, place: u8 }

test "a run obeys its one survey, and is refused if it names more" (options: [SurveyOption; 3])
    with scenarios {
  given = options[..each(0..=3)]
  var words: List<Text> = ["dumps", "-o out.json", "--site-meters 5", "--site-meters=6"]
  for option in given {
    gap = if option.has_equals { "=" } else { " " }
    words.insert(Int(option.place) % (words.size + 1), "--survey{gap}{option.device.name}")
  }

  with_tool(() => {
    for name in ["barn", "hill"] {
      write_file(name, json.encode(Survey { sites: [surveys.Site { name, devices: [name] }] }))
    }

    result = run_command(words.join(" "))
    expect result.exit_code == if given.size > 1 { 2 } else { 0 }
    expect (read_file("out.json") is none) == (given.size > 1)
    if read_file("out.json") is some(written) {
      sites = json.decode<inventory.Inventory>(written).sites
      expect given.all(option => sites.any(site => site.name == option.device.name))
    }
  })
}

test "a dump that's called --survey is no second survey" with scenarios {
  with_tool(() => {
    write_file("--survey", tower)
    write_file("s.json", `{}`)
    expect run_command("--survey s.json -- --survey").exit_code == 0
  })
}

test "a folder's subfolders and other files aren't read" with scenarios {
  with_tool(() => {
    before = run_command("dumps")
    for name in ["old/1.json", "1.json.bak", "notes.txt"] { write_file("dumps/{name}", hill) }
    expect before.exit_code == 0 and run_command("dumps") == before
  })
}

test "a dump that's named may have any ending, and addresses match however they're spelled"
    with scenarios {
  farm = `
    {"name": "farm", "latitude": 46.5, "longitude": 7.3, "ports": [
      {"name": "eth0", "type": "ethernet", "mac": "0200.0000.0101",
       "addresses": ["192.168.1.1/24", "2600:0001:0002:0:0:0:0:1/64", "fe80::1/64"]},
      {"name": "eth1", "type": "ethernet", "mac": "020000000102", "addresses": ["100.64.0.1/24"]}]}
    `
  mill = `
    {"name": "mill", "latitude": 46.50054, "longitude": 7.3, "ports": [
      {"name": "eth0", "type": "ethernet", "mac": "02-00-00-00-02-01",
       "addresses": ["192.168.1.2/24", "2600:1:2::2/64", "FE80::2/64"]},
      {"name": "eth1", "type": "ethernet", "mac": "020000000202", "addresses": ["100.64.0.2/24"]}]}
    `
  spare = `
    {"name": "spare", "latitude": 0, "longitude": 0, "ports": [
      {"name": "eth0", "type": "ethernet", "mac": "020000000301", "addresses": ["192.168.1.3/24"]}]}
    `

  with_tool(() => {
    write_file("yard/2.json", farm)
    write_file("yard/1.JSON", mill)
    write_file("spare.txt", spare)
    result = run_command("spare.txt yard")
    expect result.stderr.lines() == [
      "sites: 3, devices: 3, ports: 5 (3 unconnected)",
      "cables: 1, pairs: 0, hubs: 0, guessed connections: 1",
      "spare has no coordinates, so it has a site of its own and no cables",
    ]

    cable = json.decode<inventory.Inventory>(result.stdout).links[0]
    expect cable.to[0].evidence.map(each => each.detail)
      == ["2600:1:2::1 and 2600:1:2::2 are on 2600:1:2::/64"]
  })
}

test "every unusable dump is named, and nothing is written" with scenarios {
  with_tool(() => {
    write_file("dumps/3.json", `{"ports": []}`)
    expect run_command("dumps etc gone.json -o out.json") == refusal([
      `dumps/3.json: "name": is needed`,
      "etc: there are no .json files in this folder",
      "gone.json: no such file or folder",
    ])
    expect read_file("out.json") is none
  })
}

test "a dump whose mark is neither true nor false is refused" with scenarios {
  with_tool(() => {
    write_file("home.json", home.replace(`"village"}]`, `"village", "joined": "yes"}]`))
    expect run_command("dumps home.json")
      == refusal([`home.json: "ports[1].neighbors[0].joined": must be true or false`])
  })
}

test "each link that leads out is named, and one that's only unreadable isn't said to"
    with scenarios {
  with_tool(() => {
    write_file("dumps/locked/a", "")
    file_details.make_symlink("../etc/a", "dumps/3.json")
    file_details.make_symlink("locked/a", "dumps/4.json")
    file_details.make_symlink("../gone", "dumps/5.json")
    file_details.chmod("dumps/locked", 0)
    expect run_command("dumps") == refusal([
      "dumps/3.json: this link leads out of the folder, so name it directly",
      "dumps/4.json: access is denied",
      "dumps/5.json: this link leads out of the folder, so name it directly",
    ])
  })
}

test "a link out is refused even if its full path looks like that of a linked folder"
    with scenarios {
  with_tool(() => {
    file_details.make_symlink("dumps", "alias")
    file_details.make_symlink("/backup/alias/1.json", "dumps/3.json")
    expect run_command("alias")
      == refusal(["alias/3.json: this link leads out of the folder, so name it directly"])
  })
}

test "a dump that's named twice is refused" with scenarios {
  with_tool(() => {
    expect run_command("dumps ./dumps/1.json")
      == refusal(["./dumps/1.json: the device name hill is also in dumps/1.json"])
  })
}

test "a repeated name is reported along with a dump that can't be used" with scenarios {
  with_tool(() => {
    write_file("dumps/3.json", `{"name": "mill"}`)
    write_file("hill-old.json", hill)
    expect run_command("dumps hill-old.json") == refusal([
      `dumps/3.json: "ports": is needed`,
      "hill-old.json: the device name hill is also in dumps/1.json",
    ])
  })
}

// Writes two dumps that each have one port of this type, with the MAC address of all zeros.
fn write_zero_macs(kind: Str) {
  for (name, zeros) in [("farm", "00:00:00:00:00:00"), ("mill", "00-00-00-00-00-00")] {
    port = `{"name": "lo", "type": "KIND", "mac": "MAC", "addresses": ["127.0.0.1/8"]}`
    ports = port.replace("KIND", kind).replace("MAC", zeros)
    write_file("{name}.json", "\{\"name\": \"{name}\", \"ports\": [{ports}]}")
  }
}

test "two dumps may list their loopback ports, which are exported without a MAC address"
    with scenarios {
  with_tool(() => {
    write_zero_macs("other")
    result = run_command("farm.json mill.json")
    expect result.exit_code == 0
    ports = json.decode<inventory.Inventory>(result.stdout).ports
    expect ports.map(port => (port.device, port.name, port.mac))
      == [("farm", "lo", none), ("mill", "lo", none)]
  })
}

test "on any other type of port, a MAC address of all zeros still clashes" with scenarios {
  with_tool(() => {
    write_zero_macs(each("ethernet", "ap", "station"))
    expect run_command("farm.json mill.json")
      == refusal(["mill.json: the MAC address 00:00:00:00:00:00 is also in farm.json"])
  })
}

const may_be_input = "--out may be a dump or a survey"

// The command is refused, and leaves a file that has these contents as it was.
fn expect_kept(contents: [u8], file: Str = "kept", arguments: Str = "dumps -o kept") {
  with_tool(() => {
    write_file(file, contents)
    expect_refused(arguments, may_be_input)
    expect read_file_bytes(file) == contents
  })
}

test "the inventory can't be written among the dumps" with scenarios {
  with_tool(() => {
    arguments =
      each("dumps -o dumps/1.json", "dumps -o dumps/new.json", "dumps/1.json -o ./dumps/1.json")
    expect_refused(arguments, "--out can't be among the dumps")
    expect read_file("dumps/1.json") == hill and read_file("dumps/new.json") is none
  })
}

test "a dump that a wildcard puts after --out isn't replaced" with scenarios {
  // This is what a shell makes of `-o dumps/*`, when the name of the output was forgotten.
  expect_kept(hill, "dumps/1.json", "-o dumps/1.json dumps/2.JSON")
}

test "no dump is replaced, wherever it is, and even if it needs mending" (
  position: u16,
  is_cut: Bool,
) with scenarios {
  whole = each("", "\r\n", "\u{feff}") + each(barn, tower.trim())
  opening = whole.find('{') else panic("a dump is an object")

  // A character is missing, or all the rest, unless `at` is at the end.
  at = opening + 1 + Int(position) % (whole.size - opening)
  dump = whole[..at] + if is_cut { "" } else { whole[min(at + 1, whole.size)..] }
  expect_kept(dump, "etc/radio", "dumps -o etc/radio")
}

test "the survey that's named isn't replaced" with scenarios {
  expect_kept(`{"sites": []}`, "s.json", "dumps --survey s.json -o ./s.json")
}

test "a survey that isn't named is never replaced, even if it needs mending" with scenarios {
  text = each(
    `{}`,
    `{"sites": []}`,
    `{"sites": [], "links": [], "not_links": []}`,
    `{"sites": [{"name": "Barn", "devices": ["barn"]}], "links": []}`,
    `{"sites": [{"name": "Barn"}], "devices": ["barn"], "links": []}`,
    `{"sites": [{"name": "Barn", "devices": ["barn"]},]}`,
  )

  expect_kept(text, "survey.json", "dumps --out survey.json")
}

test "a dump in UTF-16 isn't replaced, nor is a survey that begins with a comment" with scenarios {
  var utf16: List<u8> = [0xff, 0xfe]
  for byte in barn.bytes { utf16.put_le16(byte) }
  expect_kept(each(utf16, copy "// walked in May\n\{\"not_links\": []}".bytes))
}

test "a file with any other bytes than an inventory's is kept" (first: u8, rest: List<u8>)
    with scenarios {
  expect_kept(concat([[first], rest]))
}

test "part of an inventory is kept, and so is one with more before or after it" (position: u16)
    with scenarios {
  whole = tower_and_home.trim()
  at = 1 + Int(position) % (whole.size - 1)
  expect_kept(each(whole[..at] + "", whole[at..] + "", "// May\n{whole}", "{whole}\n{barn}"))
}

test "a file that only resembles an inventory is kept" with scenarios {
  expect_kept(
    each(
      "\n",
      "\u{feff}",
      "[{tower_and_home}]",
      `{"sites": 1, "devices": {}, "ports": "", "links": true}`,
      `{"sites": [], "devices": [], "ports": [], "links": null}`,
      `{"sites": [], "devices": [], "ports": []}`,

      // Each is a copy of an inventory that somebody has begun to turn into a survey or a dump.
      tower_and_home.replace(`"links": [`, `"not_links": [], "links": [`),
      tower_and_home.replace(`"type": "pair",`, `"note": "seen from the roof",`),
      tower_and_home.replace(`"sites": [`, `"name": "barn", "sites": [`),
    )
  )
}

test "a file that can't be read is kept" with scenarios {
  with_tool(() => {
    write_file("kept", barn)
    file_details.chmod("kept", 0o200)
    expect_refused("dumps -o kept", may_be_input)
    file_details.chmod("kept", 0o600)
    expect read_file("kept") == barn
  })
}

fn expect_replaced(contents: Str) {
  with_tool(() => {
    write_file("out.json", contents)
    expect run_command("dumps -o out.json").exit_code == 0
    expect read_file("out.json") == run_command("dumps").stdout
  })
}

test "an earlier inventory is replaced, and so is an empty file" with scenarios {
  expect_replaced(
    each(
      "",
      tower_and_home,
      "\u{feff}" + tower_and_home.replace("\n", "\r\n"),
      `{"links":[],"ports":[],"devices":[],"sites":[]}`,
    )
  )
}

test "any village's inventory is replaced" (seed: u64) with scenarios {
  expect_replaced(villages.inventory_of(villages.draw_marked(seed)).to_json())
}

test "a name can't add lines or colors to the summary" with scenarios {
  with_tool(() => {
    write_file("odd.json", `{"name": "a\n\u001b[31mb", "ports": []}`)
    stderr = run_command("odd.json").stderr
    expect stderr.count("\n") == 3 and not stderr.bytes.has(0x1b)
  })
}

test "whatever fails, the inventory is the old one or the new one" with scenarios {
  with_tool(() => {
    write_file("out.json", tower_and_home)
    check_all_or_nothing("dumps -o out.json")
  })
}

test "a wrong command line exits with 2, and a failed write with 3" with scenarios {
  with_tool(() => {
    expect run_command("").exit_code == 2
    expect run_command("--help").stdout.contains("usage")

    result = run_command("dumps -o gone/out.json")
    expect result.exit_code == 3 and result.stderr.contains("the inventory wasn't written")
    expect result.stdout == "" and read_file("gone/out.json") is none
  })
}

test "a reader that goes away ends the tool with 141" with scenarios {
  with_tool(() => {
    process = start_command("dumps")
    process.close_output()
    expect process.wait_for_exit(1m) == 141
  })
}
