// These tests run the real main on a simulated machine.
import io
import sim
import server/scenarios { CommandResult, main_host, run_command, write_file }

fn with_tool(scene: fn()) { scenarios.run(main, autostart: false, scene) }

test "an option that's out of range is refused" with scenarios {
  with_tool(() => {
    for arguments in [
      "--workers 0",
      "--workers 256",
      "--buckets 0",
      "--buckets 65537",
      "--packets 0",
      "--batch 0",
      "--queue 0",
      "--window 0",
      "--work 256",
      "--moves -1",
      "--cooldown -1",
      "--policy best",
      "--traffic heavy",
      "--connections 0",
      "--connections 16777217",
    ] {
      result = run_command(arguments)
      expect result.exit_code == 2 and result.stdout == ""
      expect result.stderr.contains(arguments.cut(' ').0)
    }
  })
}

// Runs a command that has to succeed, and returns the words of each row that compares a policy.
fn comparison(arguments: Str) -> List<List<Text>> {
  result = run_command(arguments)
  expect result.exit_code == 0 and result.stderr == ""
  expect result.stdout.contains("in order and exact")
  result.stdout.split_text("\n\n")
    .list()[1]
    .lines()[2..]
    .map(line => line.words().map(word => "{word}"))
}

const hotspot = "--traffic hotspot --packets 10000 --window 1000 --connections 500 --work 0"

test "every policy that moves buckets relieves a hotspot" with scenarios {
  with_tool(() => {
    rows = comparison(hotspot)
    imbalances = rows.map(row => row[1].to_float() else panic("an imbalance is a number"))
    expect rows.map(row => row[0]) == ["fixed", "heaviest", "best-fit", "patient"]
    expect imbalances[0] > 2.0 and rows[0][2] == "0"
    expect imbalances[1..].all(imbalance => imbalance < 1.3)
  })
}

test "--policy picks the policies to run" with scenarios {
  with_tool(() => {
    rows =
      comparison("--packets 50 --connections 9 --policy patient --policy fixed --policy patient")
    expect rows.map(row => row[0]) == ["fixed", "patient"]
  })
}

test "nothing moves if no move could help, or none is allowed" with scenarios {
  with_tool(() => {
    for limit in ["--workers 1", "--buckets 1", "--moves 0"] {
      expect comparison("--packets 50 --window 5 --connections 9 {limit}").all(row => row[2] == "0")
    }

    expect comparison("--packets 1 --connections 1").all(row => row[1] == "3.00" and row[2] == "0")
  })
}

const one_packet = "100.64.0.9 50000 198.18.0.1 443 1500\n"

test "a replay's heading counts the capture, and every policy gets all of it" with scenarios {
  with_tool(() => {
    capture = one_packet + "198.18.0.1 443 100.64.0.9 50000 40\n9.9.9.9 53 100.64.0.9 0 60"
    write_file("capture.txt", capture)
    for result in [run_command("--replay capture.txt"), run_command("--replay -", capture)] {
      expect result.exit_code == 0 and result.stderr == ""
      expect result.stdout.lines()[0]
        == "3 packets of replayed traffic: 2 connections, 256 buckets, 3 workers"
      expect result.stdout.count("3 packets and 1,600 bytes, in order and exact") == 4
    }
  })
}

fn expect_refused(arguments: Str, reason: Str, input: Str = "") {
  result = run_command(arguments, input)
  expect result.exit_code == 2 and result.stdout == ""
  expect result.stderr.contains(reason)
}

test "a bad capture is refused before anything is printed" with scenarios {
  with_tool(() => {
    write_file(
      "capture.txt",
      """
        # evening
        100.64.0.9 50000 198.18.0.1 443 1500

        100.64.0.9 50000 198.18.0.1 443 19
        100.64.0.256 50000 198.18.0.1 443 64

        """,
    )
    expect_refused("--replay capture.txt --trace", "line 4: the bytes must be 20 to 65535")
    expect_refused("--replay missing.txt --usage", "missing.txt")
    expect_refused("--replay - --trace", "no packets", "# evening\n\n")
    expect_refused("--replay - --trace --window 1", "line 100:", one_packet.repeat(99) + "x")
  })
}

test "options that don't go with a replay, or need one, are refused by name" with scenarios {
  with_tool(() => {
    write_file("capture.txt", one_packet)
    for (name, default_value) in [
      ("--traffic", "shifting"),
      ("--packets", "5000000"),
      ("--connections", "10000"),
      ("--seed", "1"),
    ] {
      expect_refused("--replay capture.txt {name} {default_value}", name)
      expect_refused("{name}={default_value} --replay capture.txt", name)
    }

    expect_refused("--replay capture.txt --subscribers 10.0.0.1/8", "--subscribers")
    expect_refused("--subscribers 100.64.0.0/10", "--subscribers")
  })
}

test "a second --replay is refused, and other options may still be repeated" with scenarios {
  with_tool(() => {
    tuesday = "100.64.0.10 50000 198.18.0.1 443 700\n"
    write_file("monday", one_packet)
    write_file("tuesday", tuesday)
    expect_refused("--replay monday --replay tuesday --usage", "--replay")
    expect_refused("--replay=monday --trace --replay monday", "--replay")
    expect_refused("--replay - --replay=missing --usage", "--replay", one_packet)

    write_file("both", one_packet + tuesday + "198.18.0.1 443 100.64.0.9 50000 150")
    expect output_of("--replay both --usage --policy fixed --workers 3 --workers 1") == """
      fixed usage subscriber=100.64.0.9 connections=1 packets=2 bytes=1650
      fixed usage subscriber=100.64.0.10 connections=1 packets=1 bytes=700
      fixed total packets=3 bytes=2350 imbalance=1.00 moves=0 workers=2350 audit=ok

      """
  })
}

type CaptureName = monday | tuesday | missing | dash
data Naming { capture: CaptureName, is_joined: Bool, is_followed: Bool }
type Namings = List<Naming> where 1 <= it.size <= 4

test "a capture that the command line names is never left out of the usage" (namings: Namings)
    with scenarios {
  with_tool(() => {
    write_file("monday", one_packet)
    write_file("tuesday", one_packet)
    var arguments = "--usage --policy fixed"
    for naming in namings {
      name = if naming.capture is :dash { "-" } else { naming.capture.name }
      arguments.add(" --replay{if naming.is_joined { "=" } else { " " }}{name}")
      if naming.is_followed { arguments.add(" --workers 2") }
    }

    if namings.size > 1 {
      expect_refused(arguments, "--replay", one_packet)
    } else if namings[0].capture is :missing {
      expect_refused(arguments, "missing", one_packet)
    } else {
      expect output_of(arguments, one_packet).contains("total packets=1 bytes=1500 ")
    }
  })
}

test "a capture may be named like an option" with scenarios {
  with_tool(() => {
    write_file("--seed", one_packet)
    expect comparison("--replay=--seed").size == 4
  })
}

fn output_of(arguments: Str, input: Str = "") -> Text {
  result = run_command(arguments, input)
  expect result.exit_code == 0 and result.stderr == ""
  result.stdout
}

// A capture of this many lines takes several reads.
const line_count = 400

type Offset = Int where 0 <= it < line_count * one_packet.size
type Digit = Int where 0 <= it <= 9

// What another program may do to a capture.
type Change = overwrite(Offset, Digit) | append(Digit) | cut(Offset) | rename | rename_over | remove

fn Change.make(self, path: Path) {
  match self {
    :overwrite(at, digit) => io.open_to_write(path).write_at(at, "{digit}")
    :append(digit) => io.open_to_write(path).add("{digit}")
    :cut(size) => io.open_to_write(path).resize(size)
    :rename => io.rename(path, "yesterday.txt")
    :rename_over => io.save(path, "9.9.9.9 53 100.64.0.9 0 60")
    :remove => io.remove(path)
  }
}

test "whenever a capture is changed, one whole version of it is charged, or it's refused" (
  change: Change,
) with scenarios {
  with_tool(() => {
    capture = one_packet.repeat(line_count - 1) + "100.64.0.10 50000 198.18.0.1 443 1500"
    arguments = "--replay capture.txt --usage --policy fixed --workers 1 --work 0"
    write_file("capture.txt", capture)
    as_it_was = run_command(arguments)
    main_host().run_function(() => change.make("capture.txt"))
    as_it_became = run_command(arguments)

    // The change comes before each of the program's file operations in turn.
    var results = List<CommandResult>()
    loop {
      write_file("capture.txt", capture)
      scenarios.wait(1s)
      (result, made) = sim.pause_at_file_operation(
        results.size + 1,
        1m,
        () => run_command(arguments),
        _ => main_host().run_function(() => change.make("capture.txt")),
      )

      if made is none { break }
      results.push(result)
    }

    // Once the program has its first look at the open file, only a change of name is harmless.
    refused = CommandResult {
      exit_code: 2,
      stderr: "flowmove: \"capture.txt\" changed while being read\n",
    }

    is_in_place = change is :overwrite(_, _) | :append(_) | :cut(_)
    early = if is_in_place { 2 } else { 1 }
    expect results.size >= early + 3
    expect results[..early].all(result => result == as_it_became)
    for result in results[early..] {
      expect result == if is_in_place { refused } else { as_it_was }
    }
  })
}

test "a replay's trace comes before its usage" with scenarios {
  with_tool(() => {
    write_file(
      "capture.txt",
      "# evening\r\n"
        + "198.18.0.1\t443\t100.64.0.10\t50000\t65535\r\n"
        + "\r\n"
        + "  100.64.0.10  50000 198.18.0.1 443 20 \r\n"
        + "9.9.9.9 53 100.64.0.9 0 61\r\n"
        + "100.64.0.10 65535 198.18.0.1 443 9000",
    )

    arguments = "--replay capture.txt --usage --trace --policy fixed --workers 1"
    expect output_of(arguments) == """
      fixed leave worker=0 bucket=184 subscriber=100.64.0.10:50000 server=198.18.0.1:443 sequence=0 bytes=65535
      fixed leave worker=0 bucket=184 subscriber=100.64.0.10:50000 server=198.18.0.1:443 sequence=1 bytes=20
      fixed leave worker=0 bucket=195 subscriber=100.64.0.9:0 server=9.9.9.9:53 sequence=0 bytes=61
      fixed leave worker=0 bucket=213 subscriber=100.64.0.10:65535 server=198.18.0.1:443 sequence=0 bytes=9000
      fixed usage subscriber=100.64.0.9 connections=1 packets=1 bytes=61
      fixed usage subscriber=100.64.0.10 connections=2 packets=3 bytes=74555
      fixed total packets=4 bytes=74616 imbalance=1.00 moves=0 workers=74616 audit=ok

      """
  })
}

test "every policy charges the same from a pipe, however it moves buckets" with scenarios {
  with_tool(() => {
    capture = """
      198.18.0.1 443 100.64.0.9 50002 1400
      198.18.0.1 443 100.64.0.10 50003 700
      100.64.0.9 50005 198.18.0.1 443 100
      100.64.1.2 50001 198.18.0.1 443 600
      198.18.0.1 443 100.64.0.9 50002 1400
      198.18.0.1 443 100.64.0.10 50003 900
      198.18.0.1 443 100.64.0.9 50005 40
      198.18.0.1 443 100.64.1.2 50001 560
      100.64.0.9 50002 198.18.0.1 443 40
      100.64.0.10 50003 198.18.0.1 443 60

      """

    arguments = "--replay - --usage --workers 2 --buckets 6 --window 4 --moves 1"
    expect output_of(arguments, capture) == """
      fixed usage subscriber=100.64.0.9 connections=2 packets=5 bytes=2980
      fixed usage subscriber=100.64.0.10 connections=1 packets=3 bytes=1660
      fixed usage subscriber=100.64.1.2 connections=1 packets=2 bytes=1160
      fixed total packets=10 bytes=5800 imbalance=1.60 moves=0 workers=4640,1160 audit=ok
      heaviest usage subscriber=100.64.0.9 connections=2 packets=5 bytes=2980
      heaviest usage subscriber=100.64.0.10 connections=1 packets=3 bytes=1660
      heaviest usage subscriber=100.64.1.2 connections=1 packets=2 bytes=1160
      heaviest total packets=10 bytes=5800 imbalance=1.46 moves=2 workers=3200,2600 audit=ok
      best-fit usage subscriber=100.64.0.9 connections=2 packets=5 bytes=2980
      best-fit usage subscriber=100.64.0.10 connections=1 packets=3 bytes=1660
      best-fit usage subscriber=100.64.1.2 connections=1 packets=2 bytes=1160
      best-fit total packets=10 bytes=5800 imbalance=1.28 moves=1 workers=3680,2120 audit=ok
      patient usage subscriber=100.64.0.9 connections=2 packets=5 bytes=2980
      patient usage subscriber=100.64.0.10 connections=1 packets=3 bytes=1660
      patient usage subscriber=100.64.1.2 connections=1 packets=2 bytes=1160
      patient total packets=10 bytes=5800 imbalance=1.28 moves=1 workers=3680,2120 audit=ok

      """
  })
}

test "given blocks replace the default, and connections outside them are charged to other"
    with scenarios {
  with_tool(() => {
    write_file(
      "capture.txt",
      """
        10.1.0.20 4000 10.1.0.3 5000 100
        10.1.0.3 5000 10.1.0.20 4000 200
        198.18.0.1 443 203.0.113.7 6000 400
        203.0.113.8 6000 198.18.0.1 443 800
        198.18.0.1 443 203.0.113.8 6000 1600
        100.64.0.9 50000 198.18.0.1 443 3200
        11.0.0.0 80 10.255.255.255 7000 6400

        """,
    )

    arguments = "--replay capture.txt --usage --policy patient --workers 1 "
      + "--subscribers 10.0.0.0/8 --subscribers 10.1.0.0/16 --subscribers 203.0.113.7/32"
    expect output_of(arguments) == """
      patient usage subscriber=10.1.0.3 connections=1 packets=2 bytes=300
      patient usage subscriber=10.255.255.255 connections=1 packets=1 bytes=6400
      patient usage subscriber=203.0.113.7 connections=1 packets=1 bytes=400
      patient usage subscriber=other connections=2 packets=3 bytes=5600
      patient total packets=7 bytes=12700 imbalance=1.00 moves=0 workers=12700 audit=ok

      """
  })
}

fn usage_with_blocks(blocks: Str, capture: Str) -> Text {
  options = blocks.words().map(block => "--subscribers={block}").join(" ")
  output_of("--replay - --usage --policy fixed --workers 1 {options}", capture)
}

test "blocks may overlap, repeat and come in any order" with scenarios {
  with_tool(() => {
    blocks = "255.255.255.255/32 10.0.0.6/32 10.2.3.0/24 10.0.0.4/31 10.2.0.0/16 10.0.0.2/32 "
      + "10.2.0.0/24 0.0.0.0/32 10.0.0.6/32 10.2.3.7/32"
    capture = """
      8.8.8.8 443 0.0.0.0 5000 100
      8.8.8.8 443 0.0.0.1 5000 101
      8.8.8.8 443 10.0.0.1 5000 102
      8.8.8.8 443 10.0.0.2 5000 103
      8.8.8.8 443 10.0.0.3 5000 104
      8.8.8.8 443 10.0.0.4 5000 105
      8.8.8.8 443 10.0.0.5 5000 106
      8.8.8.8 443 10.0.0.6 5000 107
      8.8.8.8 443 10.0.0.7 5000 108
      8.8.8.8 443 10.1.255.255 5000 109
      8.8.8.8 443 10.2.1.0 5000 110
      8.8.8.8 443 10.2.3.8 5000 111
      8.8.8.8 443 10.2.4.0 5000 112
      8.8.8.8 443 10.2.255.255 5000 113
      8.8.8.8 443 10.3.0.0 5000 114
      8.8.8.8 443 255.255.255.254 5000 115
      8.8.8.8 443 255.255.255.255 5000 116
      10.2.4.0 6000 10.0.0.5 7000 1000

      """

    expect usage_with_blocks(blocks, capture) == """
      fixed usage subscriber=0.0.0.0 connections=1 packets=1 bytes=100
      fixed usage subscriber=10.0.0.2 connections=1 packets=1 bytes=103
      fixed usage subscriber=10.0.0.4 connections=1 packets=1 bytes=105
      fixed usage subscriber=10.0.0.5 connections=2 packets=2 bytes=1106
      fixed usage subscriber=10.0.0.6 connections=1 packets=1 bytes=107
      fixed usage subscriber=10.2.1.0 connections=1 packets=1 bytes=110
      fixed usage subscriber=10.2.3.8 connections=1 packets=1 bytes=111
      fixed usage subscriber=10.2.4.0 connections=1 packets=1 bytes=112
      fixed usage subscriber=10.2.255.255 connections=1 packets=1 bytes=113
      fixed usage subscriber=255.255.255.255 connections=1 packets=1 bytes=116
      fixed usage subscriber=other connections=7 packets=7 bytes=753
      fixed total packets=18 bytes=2836 imbalance=1.00 moves=0 workers=2836 audit=ok

      """
  })
}

test "a block may have every address, and others with it" with scenarios {
  with_tool(() => {
    capture = """
      10.0.0.2 5000 8.8.8.8 443 100
      255.255.255.255 80 255.255.255.254 5000 200
      127.255.255.255 80 128.0.0.0 5000 400

      """

    expect usage_with_blocks("10.0.0.2/32 0.0.0.0/0 128.0.0.0/1", capture) == """
      fixed usage subscriber=8.8.8.8 connections=1 packets=1 bytes=100
      fixed usage subscriber=127.255.255.255 connections=1 packets=1 bytes=400
      fixed usage subscriber=255.255.255.254 connections=1 packets=1 bytes=200
      fixed total packets=3 bytes=700 imbalance=1.00 moves=0 workers=700 audit=ok

      """
  })
}

test "made-up traffic has usage too" with scenarios {
  with_tool(() => {
    arguments = "--usage --policy best-fit --policy fixed --traffic hotspot "
      + "--packets 1000 --connections 10 --window 100"
    expect output_of(arguments) == """
      fixed usage subscriber=100.64.0.0 connections=4 packets=158 bytes=135918
      fixed usage subscriber=100.64.0.1 connections=4 packets=416 bytes=353960
      fixed usage subscriber=100.64.0.2 connections=2 packets=426 bytes=350599
      fixed total packets=1000 bytes=840477 imbalance=2.17 moves=0 workers=26634,204781,609062 audit=ok
      best-fit usage subscriber=100.64.0.0 connections=4 packets=158 bytes=135918
      best-fit usage subscriber=100.64.0.1 connections=4 packets=416 bytes=353960
      best-fit usage subscriber=100.64.0.2 connections=2 packets=426 bytes=350599
      best-fit total packets=1000 bytes=840477 imbalance=1.25 moves=2 workers=285501,229758,325218 audit=ok

      """
  })
}

test "a made-up connection that sent nothing isn't counted" with scenarios {
  with_tool(() => {
    output = output_of("--usage --policy fixed --packets 1 --connections 40")
    expect output.lines().size == 2 and output.contains(" connections=1 packets=1 ")
  })
}

// With nine buckets, each window of five packets has 1,500 bytes for bucket 0, 900 for bucket 3 and
// 440 for bucket 6, which all start on worker 0. Worker 1 has 300 bytes, and worker 2 has 100.
const downloads = """
  198.18.0.1 443 100.64.0.9 50006 1500
  198.18.0.1 443 100.64.0.10 50003 900
  198.18.0.1 443 100.64.0.9 50005 440
  198.18.0.1 443 100.64.0.9 50002 300
  198.18.0.1 443 100.64.0.10 50007 100

  """

const uploads = """
  100.64.0.9 50006 198.18.0.1 443 1500
  100.64.0.10 50003 198.18.0.1 443 900
  100.64.0.9 50005 198.18.0.1 443 440
  100.64.0.9 50002 198.18.0.1 443 300
  100.64.0.10 50007 198.18.0.1 443 100

  """

fn replay_three_windows(arguments: Str, file: Str = "capture.txt") -> CommandResult {
  capture = downloads + uploads + downloads
  write_file("capture.txt", capture)
  run_command("--replay {file} --usage --buckets 9 --window 5 {arguments}", capture)
}

fn usage_of_three_windows(policy: Str, totals: Str) -> Text {
  "{policy} usage subscriber=100.64.0.9 connections=3 packets=9 bytes=6720\n"
    + "{policy} usage subscriber=100.64.0.10 connections=2 packets=6 bytes=3000\n"
    + "{policy} total packets=15 bytes=9720 {totals} audit=ok\n"
}

test "a requested move is made even under the fixed policy" with scenarios {
  with_tool(() => {
    expect replay_three_windows("--policy fixed --reassign 1:3:2") == CommandResult {
      stdout: usage_of_three_windows("fixed", "imbalance=2.07 moves=1 workers=6720,900,2100"),
    }
  })
}

test "a policy chooses with the requested moves counted, and has all of --moves" with scenarios {
  with_tool(() => {
    arguments = "--policy fixed --policy best-fit --moves 1 --reassign 1:6:1"
    expect replay_three_windows(arguments, file: "-") == CommandResult {
      stdout: usage_of_three_windows("fixed", "imbalance=2.36 moves=1 workers=7640,1780,300")
        + usage_of_three_windows("best-fit", "imbalance=1.80 moves=2 workers=5840,1780,2100"),
    }
  })
}

test "requests may be in any order of rounds, and need no --moves" with scenarios {
  with_tool(() => {
    arguments = "--policy heaviest --moves 0 --reassign 2:6:1 --reassign 1:3:2"
    expect replay_three_windows(arguments) == CommandResult {
      stdout: usage_of_three_windows("heaviest", "imbalance=1.94 moves=2 workers=6280,1340,2100"),
    }
  })
}

test "a request that comes to nothing is reported, and the run goes on" with scenarios {
  with_tool(() => {
    arguments = "--policy fixed --reassign 1:3:0 --reassign 1:6:1 --reassign 3:3:2"
    expect replay_three_windows(arguments) == CommandResult {
      stdout: usage_of_three_windows("fixed", "imbalance=2.36 moves=1 workers=7640,1780,300"),
      stderr: """
        flowmove: fixed dropped --reassign 1:3:0: the bucket is already on that worker
        flowmove: fixed dropped --reassign 3:3:2: no packets follow that round's window

        """,
    }
  })
}

test "a request can't make the load worse, or cut a cooling-off period short" with scenarios {
  with_tool(() => {
    arguments = "--policy fixed --reassign 1:3:2 --reassign 1:6:1 --reassign 2:3:1 --reassign 2:6:2"
    expect replay_three_windows(arguments + " --reassign 2:0:1") == CommandResult {
      stdout: replay_three_windows("--policy fixed --reassign 1:3:2 --reassign 1:6:1").stdout,
      stderr: """
        flowmove: fixed dropped --reassign 2:3:1: the bucket is in its cooling-off period
        flowmove: fixed dropped --reassign 2:6:2: the bucket is in its cooling-off period
        flowmove: fixed dropped --reassign 2:0:1: the move wouldn't leave both workers below the busier one's load

        """,
    }
  })
}

test "a dropped request is reported for just the policies that dropped it" with scenarios {
  with_tool(() => {
    result = replay_three_windows("--policy fixed --policy heaviest --reassign 2:0:1")
    expect result.exit_code == 0 and result.stdout.contains(" moves=1 workers=7020,2400,300 ")
    expect result.stderr
      == "flowmove: heaviest dropped --reassign 2:0:1: the bucket is in its cooling-off period\n"
  })
}

test "made-up traffic's requested moves are traced, reported and charged" with scenarios {
  with_tool(() => {
    arguments = "--policy fixed --traffic hotspot --packets 1000 --connections 10 --window 100 "
      + "--reassign 2:17:0 --reassign 2:206:0"
    expect output_of("--usage {arguments}") == """
      fixed usage subscriber=100.64.0.0 connections=4 packets=158 bytes=135918
      fixed usage subscriber=100.64.0.1 connections=4 packets=416 bytes=353960
      fixed usage subscriber=100.64.0.2 connections=2 packets=426 bytes=350599
      fixed total packets=1000 bytes=840477 imbalance=1.39 moves=2 workers=270236,204781,365460 audit=ok

      """

    expect comparison(arguments).map(row => row[..3].join(" ")) == ["fixed 1.39 2"]
    trace = replay_three_windows("--policy fixed --trace --reassign 1:3:2").stdout
    expect trace.lines().filter(line => line.contains(" move "))
      == ["fixed move round=1 bucket=3 from=0 to=2 load=900"]
  })
}

test "a move, and two requests that are dropped, in made-up traffic" with scenarios {
  with_tool(() => {
    result = run_command(
      "--usage --policy fixed --traffic hotspot --packets 1000 --connections 10 --window 100 "
        + "--reassign 1:17:0 --reassign 3:17:1 --reassign 2:0:2"
    )

    expect result.exit_code == 0
      and result.stderr.contains("2:0:2")
      and result.stderr.contains("3:17:1")
    expect result.stdout == """
      fixed usage subscriber=100.64.0.0 connections=4 packets=158 bytes=135918
      fixed usage subscriber=100.64.0.1 connections=4 packets=416 bytes=353960
      fixed usage subscriber=100.64.0.2 connections=2 packets=426 bytes=350599
      fixed total packets=1000 bytes=840477 imbalance=1.71 moves=1 workers=157818,204781,477878 audit=ok

      """
  })
}

test "a bad request is refused before any capture is read" with scenarios {
  with_tool(() => {
    expect_refused(
      "--replay missing.txt --buckets 9 --reassign 1:9:0",
      "--reassign 1:9:0: the last bucket is 8",
    )
    expect_refused(
      "--packets 100 --trace --reassign 1:0:3",
      "--reassign 1:0:3: the last worker is 2",
    )
    for bad in ["0:0:1", "1:0", "-1:0:1", "1:01:1", "1:256:0", "1:65536:0", "1:0:255", ""] {
      expect_refused("--packets 100 --reassign {bad}", "--reassign")
      expect_refused("--replay missing.txt --reassign 1:0:1 --reassign={bad}", "--reassign")
    }
  })
}

test "the README's example of moving buckets by hand" with scenarios {
  with_tool(() => {
    result = run_command(
      "--traffic hotspot --packets 1000 --connections 10 --window 100 --usage "
        + "--policy fixed --policy best-fit --reassign 1:17:0 --reassign 2:206:0 --reassign 3:17:1"
    )

    totals = result.stdout.lines().filter(line => line.contains("total"))
    expect result.exit_code == 0 and result.stderr + totals.join("\n") == """
      flowmove: fixed dropped --reassign 3:17:1: the bucket is in its cooling-off period
      flowmove: best-fit dropped --reassign 2:206:0: the bucket is already on that worker
      flowmove: best-fit dropped --reassign 3:17:1: the bucket is in its cooling-off period
      fixed total packets=1000 bytes=840477 imbalance=1.34 moves=2 workers=284583,204781,351113 audit=ok
      best-fit total packets=1000 bytes=840477 imbalance=1.25 moves=3 workers=274548,228108,337821 audit=ok
      """
  })
}
