import ./address { dotted }

test "a packet is read, however it's spaced" (line: Line) {
  Line { source, destination, size } = line
  fields = [
    dotted(source.address),
    "{source.port}",
    dotted(destination.address),
    "{destination.port}",
    "{size}",
  ]
  for (around, between) in [("", " "), ("", "\t"), (" \t ", "\t  \t")] {
    expect parse_line("{around}{fields.join(between)}{around}") == line
  }
}

test "blank lines and comments are skipped" {
  expect parse_line(each("", " \t", "#", " \t# evening", "#1.1.1.1 1 2.2.2.2 2 20")) is none
  expect parse_line(['#', 0xff, 0]) is none
}

fn mistake_in(text: Str) -> Mistake? {
  _ = parse_line(text) catch mistake { return mistake }
  none
}

test mistake_in {
  "0.0.0.0 0 255.255.255.255 65535 20" => none
  "1.1.1.1 1 2.2.2.2 2 65535"          => none
  "1.1.1.1 1 2.2.2.2 2 "               => :too_few_fields
  "1.1.1.1,1,2.2.2.2,2,20"             => :too_few_fields
  "1.1.1.1 1 2.2.2.2 2\r20"            => :too_few_fields
  "1.1.1.1 1 2.2.2.2 2 20 # note"      => :too_many_fields
  "1.1.1.256 1 2.2.2.2 2 20"           => :source_address
  "1.1.1.1 65536 2.2.2.2 2 20"         => :source_port
  "1.1.1.1 01 2.2.2.2 2 20"            => :source_port
  "1.1.1.1 1 2.2.02.2 2 20"            => :destination_address
  "1.1.1.1 1 2.2.2.2 -2 20"            => :destination_port
  "1.1.1.1 1 2.2.2.2 2 19"             => :bytes
  "1.1.1.1 1 2.2.2.2 2 65536"          => :bytes
  "1.1.1.1 1 2.2.2.2 2 +20"            => :bytes
  "1.1.1.1 1 2.2.2.2 2 20\r"           => :bytes
}
