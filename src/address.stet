// A port's IP address, along with the subnet that it's on.
import addr

pub type Address { pub readonly host: addr.Addr, pub readonly subnet: addr.Net }

pub Address is Shown {
  fn text(self) -> Text { "{@host}/{@subnet.prefix_length}" }
}

pub Address is FromText {
  misfit = "must be an address with its prefix length, such as 10.0.0.2/24"

  fn read(text: Str) -> Address? { parse(text) }
}

pub fn parse(text: Str) -> Address? {
  (host, some(_)) = text.cut('/') else return none
  Address { host: try addr.parse(host), subnet: try addr.parse_net_masked(text) }
}

// Documentation ranges and those of carrier-grade NAT are reused like private ones.
pub fn Address.is_public(self) -> Bool { @host.scope() is :public }

// Could ports with these two addresses be on one network? Equal addresses can't, and every port
// has a link-local one, so that says nothing.
pub fn Address.matches(self, other: Address) -> Bool {
  @subnet == other.subnet and @host != other.host and @is_assigned() and other.is_assigned()
}

// Somebody chose this address for its port, unlike a link-local one or 0.0.0.0.
fn Address.is_assigned(self) -> Bool { @host.scope() is :private | :special | :public }

fn is_match(a: Str, b: Str) -> Bool { parse(a) is some(x) and parse(b) is some(y) and x.matches(y) }

expect is_match("10.0.0.1/24", "10.0.0.2/24") and is_match("fd00::1/64", "fd00::2/64")
expect not is_match("10.0.0.1/24", "10.0.0.1/24") and not is_match("10.0.0.1/24", "10.0.0.2/16")
expect not is_match("fe80::1/64", "fe80::2/64") and not is_match("169.254.0.1/16", "169.254.0.2/16")

test "an address that nobody chose matches nothing, from either side" {
  (chosen, other) = each(("169.1.0.1/8", "169.254.0.2/8"), ("10.0.0.1/0", "0.0.0.0/0"))
  expect not is_match(chosen, other) and not is_match(other, chosen)
}

test "an address keeps its host and knows its subnet" {
  address = parse("10.1.2.3/23") else panic("it's valid")
  expect "{address} on {address.subnet}" == "10.1.2.3/23 on 10.1.2.0/23"
  expect parse("FD00:0::1/64").map(found => "{found}") == "fd00::1/64"
}

test "an address needs a prefix length that fits it" {
  expect parse(each("10.1.2.3", "10.1.2.3/", "10.1.2.3/33", "10.1.2/24", "/24")) is none
}
