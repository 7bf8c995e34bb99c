// The hardware address by which one radio's dump names a port of another.

pub type Mac { bits: u64 }

pub Mac is Equal

pub Mac is Shown {
  fn text(self) -> Text { @bits.be_bytes()[2..].map(byte => byte.hex(2)).join(":") }
}

pub Mac is FromText {
  misfit = "must be a MAC address, such as 02:00:5e:10:00:01"

  fn read(text: Str) -> Mac? { parse(text) }
}

pub fn Mac.is_all_zeros(self) -> Bool { @bits == 0 }

// Vendors spell the same address as aa:bb:cc:dd:ee:ff, AA-BB-CC-DD-EE-FF or aabb.ccdd.eeff.
pub fn parse(text: Str) -> Mac? {
  separator = [":", "-"].first_where(mark => text.contains(mark)) else "."
  groups = text.split_text(separator).list()
  digits = groups.join("")

  // The groups are whole bytes and all of one size, unlike those of 192.168.100.101.
  is_regular = groups.all(group => group.size % 2 == 0 and group.size == groups[0].size)
  if digits.size != 12 or not is_regular { return none }
  Mac { bits: try u64.of(try digits.parse_digits(16)) }
}

test "every vendor's spelling is the same address" {
  spelling = each("02:0a:5e:10:00:ff", "02-0A-5E-10-00-FF", "020a.5e10.00ff", "020A5E1000FF")
  expect parse(spelling).map(mac => "{mac}") == "02:0a:5e:10:00:ff"
}

test "an address has twelve hex digits" {
  expect parse(each("", "02:0a:5e:10:00", "02:0a:5e:10:00:ff:01", "02:0a:5e:10:00:fg")) is none
}

test "an IP address that has twelve digits isn't a MAC address" {
  expect parse(each("192.168.100.101", "fe80::1234:5678")) is none
}

test "only whole bytes, in groups of one size and with one separator, are an address" {
  separator = each(":", "-", ".")
  spellings = ["02 0a 5e 10 00 ff", "020a 5e10 00ff", "020a5e 1000ff", "020a5e1000ff"].map(
    spelling => spelling.replace(" ", separator)
  )

  // Each bit of `gaps` puts the separator at one of the 13 places around the digits.
  for gaps in 0..(1 << 13) {
    var text = ""
    for at in 0..=12 {
      if (gaps >> at) % 2 == 1 { text.add(separator) }
      text.add("020a5e1000ff"[at..min(at + 1, 12)])
    }

    expect (parse(text) is not none) == spellings.has(text)
  }

  expect parse("02:0a:5e-10-00-ff") is none
}
