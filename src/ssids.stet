// Compares wireless network names. A blank one is unset or hidden, so it matches nothing and rules
// nothing out.

pub fn are_same(a: Str?, b: Str?) -> Bool { not is_blank(a) and a == b }

// There's no name, or it has nothing but whitespace and the NUL characters that some scans give for
// a hidden network.
pub spec fn is_blank_spec(ssid: Str?) -> Bool {
  name = ssid else return true
  has_only_blanks(name)
}

spec fn has_only_blanks(name: Str) -> Bool {
  opaque
  every point in utf8_chars(name) { point == 0 or is_blank_char(point) }
}

pub fn is_blank(ssid: Str?) -> Bool {
  claim result == is_blank_spec(ssid)

  name = ssid else return true
  proof utf8_chars_replaced(name, "\0", "", point => point != 0)
  proof nul_takes_a_zero_byte(name.replace("\0", ""))

  // The first branch is right for any name, but it makes a copy, and this runs for each pair of a
  // station and an access point.
  if name.contains("\0") { name.replace("\0", "").is_blank() } else { name.is_blank() }
}

proof fn nul_takes_a_zero_byte(bytes: [u8]) {
  decreases bytes.size
  claim bytes.has(0) or every point in utf8_chars(bytes) { point != 0 }

  if bytes.size > 0 and utf8_whole(bytes, 0) {
    nul_takes_a_zero_byte(bytes[utf8_width(bytes[0])..])
  }
}

expect is_blank(each(none, "", " \t", "\0\0", "\0 \u{a0}")) and not is_blank(each("a", "\0a", " a"))
