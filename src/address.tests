expect Endpoint { address: 0x6440_01ff, port: 49_152 }.text() == "100.64.1.255:49152"

test "an address reads back as it was written" (address: u32) {
  expect parse_address(dotted(address)) == address
}

test parse_address {
  "100.64.1.255"   => 0x6440_01ff
  "0.0.0.0"        => 0
  "1.2.3.256"      => none
  "1.2.3.04"       => none
  "1.2.3.+4"       => none
  "1.2.3"          => none
  "1.2..4"         => none
  "1.2.3.4."       => none
  "1.2.3.4.5"      => none
  "::ffff:1.2.3.4" => none
}

test parse_number {
  "0"                    => 0
  "65535"                => 65_535
  ""                     => none
  "00"                   => none
  "080"                  => none
  "+80"                  => none
  "-0"                   => none
  "1_000"                => none
  "1e3"                  => none
  "18446744073709551696" => none
}
