// IPv4 addresses and ports, and how they're written.
import addr

// One end of a connection. Ends are ordered by address, and then by port.
pub data Endpoint { address: u32, port: u16 }

pub Endpoint is Ordered

pub fn Endpoint.text(self) -> Text { "{dotted(@address)}:{@port}" }

pub fn lower_first(one: Endpoint, other: Endpoint) -> (Endpoint, Endpoint) {
  if other < one { (other, one) } else { (one, other) }
}

pub fn dotted(address: u32) -> Text {
  [a, b, c, d] = address.be_bytes()
  "{a}.{b}.{c}.{d}"
}

pub fn parse_address(text: [u8]) -> u32? {
  :v4(address) = try addr.parse(text) else return none
  address
}

// A number is decimal, with no sign or leading zero.
pub fn parse_number(text: [u8]) -> Int? {
  if text is ['0', _, ..] { none } else { text.parse_digits(10) }
}
