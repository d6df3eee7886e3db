// Reads one line of a capture, such as "100.64.0.9 50000 198.18.0.1 443 1500".
import ./address { Endpoint, parse_address, parse_number }
import ./packet { PacketSize }

const blank = ascii_set(" \t")

pub data Line { source: Endpoint, destination: Endpoint, size: PacketSize }

pub table Mistake     | message: LogLine {
  too_few_fields      | "a packet needs five fields, and this has fewer"
  too_many_fields     | "a packet needs five fields, and this has more"
  source_address      | "the source address must be dotted IPv4, with no leading zeros"
  source_port         | "the source port must be 0 to 65535, with no sign or leading zero"
  destination_address | "the destination address must be dotted IPv4, with no leading zeros"
  destination_port    | "the destination port must be 0 to 65535, with no sign or leading zero"
  bytes               | "the bytes must be 20 to 65535, with no sign or leading zero"
}

// `text` has no line ending. The result is none for a blank line or a comment.
pub fn parse_line(text: [u8]) -> Line? {
  var at = text.skip(0, blank)
  if at == text.size or text[at] == '#' { return none }

  var fields = [text[..0]; 5]
  for i in 0..5 {
    if at == text.size { fail Mistake.too_few_fields }
    rest = text[at..]
    fields[i] = rest[..rest.find_in(blank) else rest.size]
    at = text.skip(at + fields[i].size, blank)
  }

  if at < text.size { fail Mistake.too_many_fields }
  Line {
    source: Endpoint {
      address: parse_address(fields[0]) else fail Mistake.source_address,
      port: parse_u16(fields[1]) else fail Mistake.source_port,
    },
    destination: Endpoint {
      address: parse_address(fields[2]) else fail Mistake.destination_address,
      port: parse_u16(fields[3]) else fail Mistake.destination_port,
    },
    size: parse_size(fields[4]) else fail Mistake.bytes,
  }
}

fn parse_u16(text: [u8]) -> u16? { u16.of(try parse_number(text)) }
fn parse_size(text: [u8]) -> PacketSize? { PacketSize.of(try parse_u16(text)) }
