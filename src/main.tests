// These tests run the real main on a simulated machine.
import server/scenarios { run_command, write_file }

fn with_tool(scene: fn()) { scenarios.run(main, autostart: false, scene) }

test "an option that's out of range is refused" with scenarios {
  with_tool(() => {
    for arguments in [
      "--workers 0",
      "--workers 256",
      "--buckets 0",
      "--buckets 65537",
      "--packets 0",
      "--batch 0",
      "--queue 0",
      "--window 0",
      "--work 256",
      "--moves -1",
      "--cooldown -1",
      "--policy best",
      "--traffic heavy",
      "--connections 0",
      "--connections 16777217",
    ] {
      result = run_command(arguments)
      expect result.exit_code == 2 and result.stdout == ""
      expect result.stderr.contains(arguments.cut(' ').0)
    }
  })
}

// Runs a command that has to succeed, and returns the words of each row that compares a policy.
fn comparison(arguments: Str) -> List<List<Text>> {
  result = run_command(arguments)
  expect result.exit_code == 0 and result.stderr == ""
  expect result.stdout.contains("in order and exact")
  result.stdout.split_text("\n\n")
    .list()[1]
    .lines()[2..]
    .map(line => line.words().map(word => "{word}"))
}

const hotspot = "--traffic hotspot --packets 10000 --window 1000 --connections 500 --work 0"

test "every policy that moves buckets relieves a hotspot" with scenarios {
  with_tool(() => {
    rows = comparison(hotspot)
    imbalances = rows.map(row => row[1].to_float() else panic("an imbalance is a number"))
    expect rows.map(row => row[0]) == ["fixed", "heaviest", "best-fit", "patient"]
    expect imbalances[0] > 2.0 and rows[0][2] == "0"
    expect imbalances[1..].all(imbalance => imbalance < 1.3)
  })
}

test "--policy picks the policies to run" with scenarios {
  with_tool(() => {
    rows =
      comparison("--packets 50 --connections 9 --policy patient --policy fixed --policy patient")
    expect rows.map(row => row[0]) == ["fixed", "patient"]
  })
}

test "nothing moves if no move could help, or none is allowed" with scenarios {
  with_tool(() => {
    for limit in ["--workers 1", "--buckets 1", "--moves 0"] {
      expect comparison("--packets 50 --window 5 --connections 9 {limit}").all(row => row[2] == "0")
    }

    expect comparison("--packets 1 --connections 1").all(row => row[1] == "3.00" and row[2] == "0")
  })
}

const one_packet = "100.64.0.9 50000 198.18.0.1 443 1500\n"

test "a replay's heading counts the capture, and every policy gets all of it" with scenarios {
  with_tool(() => {
    capture = one_packet + "198.18.0.1 443 100.64.0.9 50000 40\n9.9.9.9 53 100.64.0.9 0 60"
    write_file("capture.txt", capture)
    for result in [run_command("--replay capture.txt"), run_command("--replay -", capture)] {
      expect result.exit_code == 0 and result.stderr == ""
      expect result.stdout.lines()[0]
        == "3 packets of replayed traffic: 2 connections, 256 buckets, 3 workers"
      expect result.stdout.count("3 packets and 1,600 bytes, in order and exact") == 4
    }
  })
}

fn expect_refused(arguments: Str, reason: Str, input: Str = "") {
  result = run_command(arguments, input)
  expect result.exit_code == 2 and result.stdout == ""
  expect result.stderr.contains(reason)
}

test "a bad capture is refused before anything is printed" with scenarios {
  with_tool(() => {
    write_file(
      "capture.txt",
      """
        # evening
        100.64.0.9 50000 198.18.0.1 443 1500

        100.64.0.9 50000 198.18.0.1 443 19
        100.64.0.256 50000 198.18.0.1 443 64

        """,
    )
    expect_refused("--replay capture.txt --trace", "line 4: the bytes must be 20 to 65535")
    expect_refused("--replay missing.txt", "missing.txt")
    expect_refused("--replay - --trace", "no packets", "# evening\n\n")
    expect_refused("--replay - --trace --window 1", "line 100:", one_packet.repeat(99) + "x")
  })
}

test "options that don't go with a replay, or need one, are refused by name" with scenarios {
  with_tool(() => {
    write_file("capture.txt", one_packet)
    for (name, default_value) in [
      ("--traffic", "shifting"),
      ("--packets", "5000000"),
      ("--connections", "10000"),
      ("--seed", "1"),
    ] {
      expect_refused("--replay capture.txt {name} {default_value}", name)
      expect_refused("{name}={default_value} --replay capture.txt", name)
    }

    expect_refused("--replay capture.txt --subscribers 10.0.0.1/8", "--subscribers")
    expect_refused("--subscribers 100.64.0.0/10", "--subscribers")
  })
}

test "a capture may be named like an option" with scenarios {
  with_tool(() => {
    write_file("--seed", one_packet)
    expect comparison("--replay=--seed").size == 4
  })
}
