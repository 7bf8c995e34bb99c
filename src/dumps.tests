import tasks
import ./samples { numbered_mac }
import ./villages { Village }

const full_dump = """
  \{"name": "hill", "model": "Rocket M5", "latitude": 46.5, "longitude": -7, "ports": [
    \{"name": "wlan0", "type": "ap", "mac": "02-00-00-00-00-0A", "ssid": "village",
     "addresses": ["10.0.0.2/24"], "neighbors": [\{"mac": "02:00:00:00:00:0b", "ssid": "x"}]},
    \{"name": "br0", "type": "other"}]}
  """

// What the reader says of the full dump after one change to it.
fn complaint(before: Str, after: Str) -> Text {
  _ = parse(full_dump.replace(before, after)) catch e { return "{e}" }
  "accepted"
}

test "a dump is read whole" {
  dump = parse(full_dump)
  expect dump.name == "hill" and dump.model == "Rocket M5"
  expect dump.latitude == 46.5 and dump.longitude == -7.0
  expect dump.ports.map(port => port.kind) == [:ap, :other]

  radio = dump.ports[0]
  expect radio.mac == mac.parse("02:00:00:00:00:0a") and radio.ssid == "village"
  expect "{radio.addresses[0]} {radio.neighbors[0].mac}" == "10.0.0.2/24 02:00:00:00:00:0b"
}

test "a mistake is refused with its place" {
  expect complaint("46.5", "91") == `"latitude": must be from -90 to 90`
  expect complaint("-7", "-181") == `"longitude": must be from -180 to 180`
  expect complaint(`"latitude": 46.5,`, "") == "needs both latitude and longitude, or neither"
  expect complaint(`"hill"`, `" "`) == `"name": can't be blank`
  expect complaint(`"other"`, `"ap"`) == `"ports[1]": needs a mac, unless its type is other`
  expect complaint("-0A", "").starts_with(`"ports[0].mac": must be a MAC address`)
  expect complaint("/24", "").starts_with(`"ports[0].addresses[0]": must be an address`)
  expect complaint("neighbors", "neighbours").ends_with("Did you mean neighbors?")
}

test "a neighbor's mark is true or false, and false if it's left out" {
  (field, is_marked) = each((`, "joined": true`, true), (`, "joined": false`, false), ("", false))
  dump = parse(full_dump.replace(`"x"`, `"x"` + field))
  expect dump.ports[0].neighbors[0].joined == is_marked
}

test "any other value of a mark is refused" {
  value = each(`"yes"`, `"true"`, "1", "0", "null", "[]", `{}`)
  expect complaint(`"x"`, `"x", "joined": ` + value).starts_with(`"ports[0].neighbors[0].joined": `)
}

// The JSON of a village's dumps, with `spelling` wherever MAC address number 0 is given or heard.
fn respelled(village: Village, spelling: Str) -> List<Text> {
  village.to_dumps().map(dump => json.encode(dump).replace("{numbered_mac(0)}", spelling))
}

fn read_back(village: Village, spelling: Str) -> List<Text> {
  respelled(village, spelling).map(text => json.encode(parse(text)))
}

test "a MAC address is read as not given just when it's all zeros, on a port of type other" {
  zeros = each(
    "00:00:00:00:00:00",
    "00-00-00-00-00-00",
    "0000.0000.0000",
    "000000-000000",
    "000000000000",
  )
  near_miss = each("00:00:00:00:00:01", "80:00:00:00:00:00")
  for seed in 0..100 {
    village = villages.draw(u64(seed))
    var without = copy village
    for edit port in without.ports {
      if port.kind is :other and port.mac == 0 { port.mac = none }
    }

    expect read_back(village, zeros) == respelled(without, "00:00:00:00:00:00")
    expect read_back(village, near_miss) == respelled(village, near_miss)
  }
}

test "damaged input doesn't hang or crash the reader" (position: u16, new_byte: u8?) {
  var source = copy full_dump.bytes
  index = Int(position) % source.size
  if new_byte is some(byte) { source[index] = byte } else { source.truncate(index) }
  _ = tasks.isolated(
    limits: tasks.Limits { cpu: :total(1s), memory: 1 << 28 },
    () => parse(source).ports.size catch _ { 0 },
  )
}
