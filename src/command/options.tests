// Command lines that are refused, and some that only look as if they should be.
import server/scenarios { write_file }
import ./helpers { comparison, expect_refused, one_packet, output_of, with_tool }

type CaptureName = monday | tuesday | missing | dash
data Naming { capture: CaptureName, is_joined: Bool, is_followed: Bool }
type Namings = List<Naming> where 1 <= it.size <= 4

test "an option that's out of range is refused" with scenarios {
  with_tool(() => {
    for arguments in [
      "--workers 0",
      "--workers 256",
      "--buckets 0",
      "--buckets 65537",
      "--packets 0",
      "--batch 0",
      "--queue 0",
      "--window 0",
      "--work 256",
      "--moves -1",
      "--cooldown -1",
      "--policy best",
      "--traffic heavy",
      "--connections 0",
      "--connections 16777217",
    ] {
      expect_refused(arguments, arguments.cut(' ').0)
    }
  })
}

test "a bad request is refused before any capture is read" with scenarios {
  with_tool(() => {
    expect_refused(
      "--replay missing.txt --buckets 9 --reassign 1:9:0",
      "--reassign 1:9:0: the last bucket is 8",
    )
    expect_refused(
      "--packets 100 --trace --reassign 1:0:3",
      "--reassign 1:0:3: the last worker is 2",
    )
    for bad in ["0:0:1", "1:0", "-1:0:1", "1:01:1", "1:256:0", "1:65536:0", "1:0:255", ""] {
      expect_refused("--packets 100 --reassign {bad}", "--reassign")
      expect_refused("--replay missing.txt --reassign 1:0:1 --reassign={bad}", "--reassign")
    }
  })
}

test "options that don't go with a replay, or need one, are refused by name" with scenarios {
  with_tool(() => {
    write_file("capture.txt", one_packet)
    for (name, default_value) in [
      ("--traffic", "shifting"),
      ("--packets", "5000000"),
      ("--connections", "10000"),
      ("--seed", "1"),
    ] {
      expect_refused("--replay capture.txt {name} {default_value}", name)
      expect_refused("{name}={default_value} --replay capture.txt", name)
    }

    expect_refused("--replay capture.txt --subscribers 10.0.0.1/8", "--subscribers")
    expect_refused("--subscribers 100.64.0.0/10", "--subscribers")
    expect_refused("--packets 100 --usage --subscribers 100.64.0.0/10", "--subscribers")
  })
}

test "a second --replay is refused, and other options may still be repeated" with scenarios {
  with_tool(() => {
    tuesday = "100.64.0.10 50000 198.18.0.1 443 700\n"
    write_file("monday", one_packet)
    write_file("tuesday", tuesday)
    expect_refused("--replay monday --replay tuesday --usage", "--replay")
    expect_refused("--replay=monday --trace --replay monday", "--replay")
    expect_refused("--replay - --replay=missing --usage", "--replay", one_packet)

    write_file("both", one_packet + tuesday + "198.18.0.1 443 100.64.0.9 50000 150")
    expect output_of("--replay both --usage --policy fixed --workers 3 --workers 1") == """
      fixed usage subscriber=100.64.0.9 connections=1 packets=2 bytes=1650
      fixed usage subscriber=100.64.0.10 connections=1 packets=1 bytes=700
      fixed total packets=3 bytes=2350 imbalance=1.00 moves=0 workers=2350 audit=ok

      """
  })
}

test "a capture that the command line names is never left out of the usage" (namings: Namings)
    with scenarios {
  with_tool(() => {
    write_file("monday", one_packet)
    write_file("tuesday", one_packet)
    var arguments = "--usage --policy fixed"
    for naming in namings {
      name = if naming.capture is :dash { "-" } else { naming.capture.name }
      arguments.add(" --replay{if naming.is_joined { "=" } else { " " }}{name}")
      if naming.is_followed { arguments.add(" --workers 2") }
    }

    if namings.size > 1 {
      expect_refused(arguments, "--replay", one_packet)
    } else if namings[0].capture is :missing {
      expect_refused(arguments, "missing", one_packet)
    } else {
      expect output_of(arguments, one_packet).contains("total packets=1 bytes=1500 ")
    }
  })
}

test "a capture may be named like an option" with scenarios {
  with_tool(() => {
    write_file("--seed", one_packet)
    expect comparison("--replay=--seed").size == 4
  })
}
