// These tests run the real main on a simulated machine.
import json
import server/scenarios {
  CommandResult, check_all_or_nothing, read_file, run_command, start_command, write_file,
}

const barn = `{"name": "barn", "ports": [{"name": "br0", "type": "other"}]}`
const hill = `{"name": "hill", "ports": [{"name": "lo", "type": "other"}]}`

fn with_tool(scene: fn()) {
  files = [("dumps/1.json", hill), ("dumps/2.JSON", barn), ("dumps/._1.json", ""), ("etc/a", "")]
  scenarios.run(
    main,
    autostart: false,
    files: files.map(((name, text)) => (name, text.bytes)),
    scene,
  )
}

fn refusal(problems: [Str]) -> CommandResult {
  CommandResult { exit_code: 1, stderr: problems.map(line => "radio-inventory: {line}\n").join("") }
}

test "a folder and its files in any order give the same inventory" with scenarios {
  with_tool(() => {
    whole = run_command("dumps")
    ports = json.decode<inventory.Inventory>(whole.stdout).ports
    expect ports.map(port => "{port.device} {port.name}") == ["barn br0", "hill lo"]
    expect run_command("dumps/2.JSON dumps/1.json") == whole
    expect run_command("dumps/") == whole

    expect run_command("dumps -o out.json") == CommandResult { stderr: whole.stderr }
    expect read_file("out.json") == whole.stdout
  })
}

const example = embed "../example/"

test "the example village, and each option's effect on it" with scenarios {
  scenarios.run(main, autostart: false, files: example, () => {
    result = run_command(".")
    expect result.exit_code == 0
    expect result.stderr.lines() == [
      "sites: 5, devices: 6, ports: 11 (4 unconnected)",
      "cables: 1, pairs: 1, hubs: 1, guessed connections: 0",
      "bakery wlan0 is unconnected (several_hubs): hill-sector wlan0, school wlan1",
    ]

    expect json.parse(result.stdout)
      .at("links")
      .item(1)
      .json()
      .contains(
        `"type":"hub","ssid":"village","from":{"device":"hill-sector","port":"wlan0"},"to":[{"device":"farm","port":"wlan0","basis":"heard","meters":1071,`
      )

    // The farm and the mill are 58 m apart, and both use 192.168.1.0/24.
    expect run_command(". --site-meters 60").stderr.contains("cables: 2,")
    expect run_command(". --cable-meters 3").stderr.contains("cables: 0,")

    write_file(
      "inn.json",
      `{"name": "inn", "latitude": 46.49, "longitude": 7.3, "ports": [{"name": "wlan0", "type": "station", "mac": "020000000701", "ssid": "village"}]}`,
    )
    expect run_command(".").stderr.contains("inn wlan0 is unconnected (several_hubs)")
    expect run_command(". --radio-meters 2000").stderr
      .contains("pairs: 2, hubs: 1, guessed connections: 1")
  })
}

test "every unusable dump is named, and nothing is written" with scenarios {
  with_tool(() => {
    write_file("dumps/3.json", `{"ports": []}`)
    expect run_command("dumps etc gone.json -o out.json") == refusal([
      `dumps/3.json: "name": is needed`,
      "etc: there are no .json files in this folder",
      "gone.json: no such file or folder",
    ])
    expect read_file("out.json") is none
  })
}

test "a dump that's named twice is refused" with scenarios {
  with_tool(() => {
    expect run_command("dumps ./dumps/1.json")
      == refusal(["./dumps/1.json: the device name hill is also in dumps/1.json"])
  })
}

test "the inventory can't be written among the dumps" with scenarios {
  with_tool(() => {
    arguments =
      each("dumps -o dumps/1.json", "dumps -o dumps/new.json", "dumps/1.json -o ./dumps/1.json")
    result = run_command(arguments)
    expect result.exit_code == 2 and result.stderr.contains("--out can't be among the dumps")
    expect read_file("dumps/1.json") == hill and read_file("dumps/new.json") is none
  })
}

test "a name can't add lines or colors to the summary" with scenarios {
  with_tool(() => {
    write_file("odd.json", `{"name": "a\n\u001b[31mb", "ports": []}`)
    stderr = run_command("odd.json").stderr
    expect stderr.count("\n") == 3 and not stderr.bytes.has(0x1b)
  })
}

test "whatever fails, the inventory is the old one or the new one" with scenarios {
  with_tool(() => {
    write_file("out.json", "old")
    check_all_or_nothing("dumps -o out.json")
  })
}

test "a wrong command line exits with 2, and a failed write with 3" with scenarios {
  with_tool(() => {
    expect run_command("").exit_code == 2
    expect run_command("--help").stdout.contains("usage")
    expect run_command("dumps -o gone/out.json").exit_code == 3
  })
}

test "a reader that goes away ends the tool with 141" with scenarios {
  with_tool(() => {
    process = start_command("dumps")
    process.close_output()
    expect process.wait_for_exit(1m) == 141
  })
}
