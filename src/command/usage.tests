// Who is charged for each connection.
import server/scenarios { write_file }
import ./helpers { output_of, small_hotspot, with_tool }

fn usage_with_blocks(blocks: Str, capture: Str) -> Text {
  options = blocks.words().map(block => "--subscribers={block}").join(" ")
  output_of("--replay - --usage --policy fixed --workers 1 {options}", capture)
}

test "made-up traffic has usage too" with scenarios {
  with_tool(() => {
    expect output_of("--usage --policy best-fit --policy fixed {small_hotspot}") == """
      fixed usage subscriber=100.64.0.0 connections=4 packets=158 bytes=135918
      fixed usage subscriber=100.64.0.1 connections=4 packets=416 bytes=353960
      fixed usage subscriber=100.64.0.2 connections=2 packets=426 bytes=350599
      fixed total packets=1000 bytes=840477 imbalance=2.17 moves=0 workers=26634,204781,609062 audit=ok
      best-fit usage subscriber=100.64.0.0 connections=4 packets=158 bytes=135918
      best-fit usage subscriber=100.64.0.1 connections=4 packets=416 bytes=353960
      best-fit usage subscriber=100.64.0.2 connections=2 packets=426 bytes=350599
      best-fit total packets=1000 bytes=840477 imbalance=1.25 moves=2 workers=285501,229758,325218 audit=ok

      """
  })
}

test "made-up subscribers are charged for the packets that the trace shows" with scenarios {
  with_tool(() => {
    arguments = "--usage --trace --policy fixed --workers 1 --traffic even --seed 5 --packets 8 "
      + "--connections 6 --buckets 2"
    expect output_of(arguments) == """
      fixed leave worker=0 bucket=1 subscriber=100.64.0.0:49153 server=198.19.52.68:443 sequence=0 bytes=68
      fixed leave worker=0 bucket=1 subscriber=100.64.0.1:49153 server=198.19.145.173:443 sequence=0 bytes=1500
      fixed leave worker=0 bucket=1 subscriber=100.64.0.0:49154 server=198.19.76.145:443 sequence=0 bytes=84
      fixed leave worker=0 bucket=1 subscriber=100.64.0.0:49154 server=198.19.76.145:443 sequence=1 bytes=69
      fixed leave worker=0 bucket=1 subscriber=100.64.0.0:49153 server=198.19.52.68:443 sequence=1 bytes=80
      fixed leave worker=0 bucket=1 subscriber=100.64.0.0:49155 server=198.19.164.162:443 sequence=0 bytes=70
      fixed leave worker=0 bucket=1 subscriber=100.64.0.0:49154 server=198.19.76.145:443 sequence=2 bytes=570
      fixed leave worker=0 bucket=1 subscriber=100.64.0.0:49152 server=198.18.147.170:443 sequence=0 bytes=1500
      fixed usage subscriber=100.64.0.0 connections=4 packets=7 bytes=2441
      fixed usage subscriber=100.64.0.1 connections=1 packets=1 bytes=1500
      fixed total packets=8 bytes=3941 imbalance=1.00 moves=0 workers=3941 audit=ok

      """
  })
}

test "a made-up connection that sent nothing isn't counted" with scenarios {
  with_tool(() => {
    output = output_of("--usage --policy fixed --packets 1 --connections 40")
    expect output.lines().size == 2 and output.contains(" connections=1 packets=1 ")
  })
}

test "if both ends or neither are in a block, the lower is the subscriber's" with scenarios {
  with_tool(() => {
    capture = """
      100.64.0.9 2 100.64.0.9 1 100
      100.64.0.9 1 100.64.0.9 2 200
      100.64.0.9 7 100.64.0.9 7 400
      2.2.2.2 1 1.1.1.1 2 800
      1.1.1.1 1 2.2.2.2 2 1600

      """

    expect output_of("--replay - --usage --trace --policy heaviest --workers 1", capture) == """
      heaviest leave worker=0 bucket=135 subscriber=100.64.0.9:1 server=100.64.0.9:2 sequence=0 bytes=100
      heaviest leave worker=0 bucket=135 subscriber=100.64.0.9:1 server=100.64.0.9:2 sequence=1 bytes=200
      heaviest leave worker=0 bucket=84 subscriber=100.64.0.9:7 server=100.64.0.9:7 sequence=0 bytes=400
      heaviest leave worker=0 bucket=216 subscriber=1.1.1.1:2 server=2.2.2.2:1 sequence=0 bytes=800
      heaviest leave worker=0 bucket=96 subscriber=1.1.1.1:1 server=2.2.2.2:2 sequence=0 bytes=1600
      heaviest usage subscriber=100.64.0.9 connections=2 packets=3 bytes=700
      heaviest usage subscriber=other connections=2 packets=2 bytes=2400
      heaviest total packets=5 bytes=3100 imbalance=1.00 moves=0 workers=3100 audit=ok

      """
  })
}

test "given blocks replace the default, and connections outside them are charged to other"
    with scenarios {
  with_tool(() => {
    write_file(
      "capture.txt",
      """
        10.1.0.20 4000 10.1.0.3 5000 100
        10.1.0.3 5000 10.1.0.20 4000 200
        198.18.0.1 443 203.0.113.7 6000 400
        203.0.113.8 6000 198.18.0.1 443 800
        198.18.0.1 443 203.0.113.8 6000 1600
        100.64.0.9 50000 198.18.0.1 443 3200
        11.0.0.0 80 10.255.255.255 7000 6400

        """,
    )

    arguments = "--replay capture.txt --usage --policy patient --workers 1 "
      + "--subscribers 10.0.0.0/8 --subscribers 10.1.0.0/16 --subscribers 203.0.113.7/32"
    expect output_of(arguments) == """
      patient usage subscriber=10.1.0.3 connections=1 packets=2 bytes=300
      patient usage subscriber=10.255.255.255 connections=1 packets=1 bytes=6400
      patient usage subscriber=203.0.113.7 connections=1 packets=1 bytes=400
      patient usage subscriber=other connections=2 packets=3 bytes=5600
      patient total packets=7 bytes=12700 imbalance=1.00 moves=0 workers=12700 audit=ok

      """
  })
}

test "blocks may overlap, repeat and come in any order" with scenarios {
  with_tool(() => {
    blocks = "255.255.255.255/32 10.0.0.6/32 10.2.3.0/24 10.0.0.4/31 10.2.0.0/16 10.0.0.2/32 "
      + "10.2.0.0/24 0.0.0.0/32 10.0.0.6/32 10.2.3.7/32"
    capture = """
      8.8.8.8 443 0.0.0.0 5000 100
      8.8.8.8 443 0.0.0.1 5000 101
      8.8.8.8 443 10.0.0.1 5000 102
      8.8.8.8 443 10.0.0.2 5000 103
      8.8.8.8 443 10.0.0.3 5000 104
      8.8.8.8 443 10.0.0.4 5000 105
      8.8.8.8 443 10.0.0.5 5000 106
      8.8.8.8 443 10.0.0.6 5000 107
      8.8.8.8 443 10.0.0.7 5000 108
      8.8.8.8 443 10.1.255.255 5000 109
      8.8.8.8 443 10.2.1.0 5000 110
      8.8.8.8 443 10.2.3.8 5000 111
      8.8.8.8 443 10.2.4.0 5000 112
      8.8.8.8 443 10.2.255.255 5000 113
      8.8.8.8 443 10.3.0.0 5000 114
      8.8.8.8 443 255.255.255.254 5000 115
      8.8.8.8 443 255.255.255.255 5000 116
      10.2.4.0 6000 10.0.0.5 7000 1000

      """

    expect usage_with_blocks(blocks, capture) == """
      fixed usage subscriber=0.0.0.0 connections=1 packets=1 bytes=100
      fixed usage subscriber=10.0.0.2 connections=1 packets=1 bytes=103
      fixed usage subscriber=10.0.0.4 connections=1 packets=1 bytes=105
      fixed usage subscriber=10.0.0.5 connections=2 packets=2 bytes=1106
      fixed usage subscriber=10.0.0.6 connections=1 packets=1 bytes=107
      fixed usage subscriber=10.2.1.0 connections=1 packets=1 bytes=110
      fixed usage subscriber=10.2.3.8 connections=1 packets=1 bytes=111
      fixed usage subscriber=10.2.4.0 connections=1 packets=1 bytes=112
      fixed usage subscriber=10.2.255.255 connections=1 packets=1 bytes=113
      fixed usage subscriber=255.255.255.255 connections=1 packets=1 bytes=116
      fixed usage subscriber=other connections=7 packets=7 bytes=753
      fixed total packets=18 bytes=2836 imbalance=1.00 moves=0 workers=2836 audit=ok

      """
  })
}

test "a block may have every address, and others with it" with scenarios {
  with_tool(() => {
    capture = """
      10.0.0.2 5000 8.8.8.8 443 100
      255.255.255.255 80 255.255.255.254 5000 200
      127.255.255.255 80 128.0.0.0 5000 400

      """

    expect usage_with_blocks("10.0.0.2/32 0.0.0.0/0 128.0.0.0/1", capture) == """
      fixed usage subscriber=8.8.8.8 connections=1 packets=1 bytes=100
      fixed usage subscriber=127.255.255.255 connections=1 packets=1 bytes=400
      fixed usage subscriber=255.255.255.254 connections=1 packets=1 bytes=200
      fixed total packets=3 bytes=700 imbalance=1.00 moves=0 workers=700 audit=ok

      """
  })
}
