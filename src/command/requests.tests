// Moves that are asked for with --reassign, and requests that are dropped.
import server/scenarios { CommandResult, run_command, write_file }
import ./helpers { comparison, output_of, small_hotspot, with_tool }

// With nine buckets, each window of five packets has 1,500 bytes for bucket 0, 900 for bucket 3 and
// 440 for bucket 6, which all start on worker 0. Worker 1 has 300 bytes, and worker 2 has 100.
const downloads = """
  198.18.0.1 443 100.64.0.9 50006 1500
  198.18.0.1 443 100.64.0.10 50003 900
  198.18.0.1 443 100.64.0.9 50005 440
  198.18.0.1 443 100.64.0.9 50002 300
  198.18.0.1 443 100.64.0.10 50007 100

  """

const uploads = """
  100.64.0.9 50006 198.18.0.1 443 1500
  100.64.0.10 50003 198.18.0.1 443 900
  100.64.0.9 50005 198.18.0.1 443 440
  100.64.0.9 50002 198.18.0.1 443 300
  100.64.0.10 50007 198.18.0.1 443 100

  """

fn replay_three_windows(arguments: Str, file: Str = "capture.txt") -> CommandResult {
  capture = downloads + uploads + downloads
  write_file("capture.txt", capture)
  run_command("--replay {file} --usage --buckets 9 --window 5 {arguments}", capture)
}

fn usage_of_three_windows(policy: Str, totals: Str) -> Text {
  "{policy} usage subscriber=100.64.0.9 connections=3 packets=9 bytes=6720\n"
    + "{policy} usage subscriber=100.64.0.10 connections=2 packets=6 bytes=3000\n"
    + "{policy} total packets=15 bytes=9720 {totals} audit=ok\n"
}

test "a requested move is made even under the fixed policy" with scenarios {
  with_tool(() => {
    expect replay_three_windows("--policy fixed --reassign 1:3:2") == CommandResult {
      stdout: usage_of_three_windows("fixed", "imbalance=2.07 moves=1 workers=6720,900,2100"),
    }
  })
}

test "a policy chooses with the requested moves counted, and has all of --moves" with scenarios {
  with_tool(() => {
    arguments = "--policy fixed --policy best-fit --moves 1 --reassign 1:6:1"
    expect replay_three_windows(arguments, file: "-") == CommandResult {
      stdout: usage_of_three_windows("fixed", "imbalance=2.36 moves=1 workers=7640,1780,300")
        + usage_of_three_windows("best-fit", "imbalance=1.80 moves=2 workers=5840,1780,2100"),
    }
  })
}

test "requests may be in any order of rounds, and need no --moves" with scenarios {
  with_tool(() => {
    arguments = "--policy heaviest --moves 0 --reassign 2:6:1 --reassign 1:3:2"
    expect replay_three_windows(arguments) == CommandResult {
      stdout: usage_of_three_windows("heaviest", "imbalance=1.94 moves=2 workers=6280,1340,2100"),
    }
  })
}

test "made-up traffic's requested moves are traced, reported and charged" with scenarios {
  with_tool(() => {
    arguments = "--policy fixed {small_hotspot} --reassign 2:17:0 --reassign 2:206:0"
    expect output_of("--usage {arguments}") == """
      fixed usage subscriber=100.64.0.0 connections=4 packets=158 bytes=135918
      fixed usage subscriber=100.64.0.1 connections=4 packets=416 bytes=353960
      fixed usage subscriber=100.64.0.2 connections=2 packets=426 bytes=350599
      fixed total packets=1000 bytes=840477 imbalance=1.39 moves=2 workers=270236,204781,365460 audit=ok

      """

    expect comparison(arguments).map(row => row[..3].join(" ")) == ["fixed 1.39 2"]
    trace = replay_three_windows("--policy fixed --trace --reassign 1:3:2").stdout
    expect trace.lines().filter(line => line.contains(" move "))
      == ["fixed move round=1 bucket=3 from=0 to=2 load=900"]
  })
}

test "a request that comes to nothing is reported, and the run goes on" with scenarios {
  with_tool(() => {
    arguments = "--policy fixed --reassign 1:3:0 --reassign 1:6:1 --reassign 3:3:2"
    expect replay_three_windows(arguments) == CommandResult {
      stdout: usage_of_three_windows("fixed", "imbalance=2.36 moves=1 workers=7640,1780,300"),
      stderr: """
        flowmove: fixed dropped --reassign 1:3:0: the bucket is already on that worker
        flowmove: fixed dropped --reassign 3:3:2: no packets follow that round's window

        """,
    }
  })
}

test "a request can't make the load worse, or cut a cooling-off period short" with scenarios {
  with_tool(() => {
    arguments = "--policy fixed --reassign 1:3:2 --reassign 1:6:1 --reassign 2:3:1 --reassign 2:6:2"
    expect replay_three_windows(arguments + " --reassign 2:0:1") == CommandResult {
      stdout: replay_three_windows("--policy fixed --reassign 1:3:2 --reassign 1:6:1").stdout,
      stderr: """
        flowmove: fixed dropped --reassign 2:3:1: the bucket is in its cooling-off period
        flowmove: fixed dropped --reassign 2:6:2: the bucket is in its cooling-off period
        flowmove: fixed dropped --reassign 2:0:1: the move wouldn't leave both workers below the busier one's load

        """,
    }
  })
}

test "a requested bucket may move again as soon as it has cooled off" with scenarios {
  with_tool(() => {
    capture = """
      198.18.0.1 443 100.64.0.9 50002 700
      198.18.0.1 443 100.64.0.9 50000 300
      198.18.0.1 443 100.64.0.9 50003 200
      198.18.0.1 443 100.64.0.9 50002 100
      198.18.0.1 443 100.64.0.9 50000 300
      198.18.0.1 443 100.64.0.9 50003 900
      198.18.0.1 443 100.64.0.9 50002 100
      198.18.0.1 443 100.64.0.9 50000 300
      198.18.0.1 443 100.64.0.9 50003 900
      198.18.0.1 443 100.64.0.9 50000 500

      """

    arguments = "--replay - --usage --workers 2 --buckets 4 --window 3 --policy fixed --cooldown 1 "
      + "--reassign 1:2:1 --reassign 2:2:0 --reassign 3:2:0"
    result = run_command(arguments, capture)
    expect result.exit_code == 0 and result.stdout == """
      fixed usage subscriber=100.64.0.9 connections=3 packets=10 bytes=4300
      fixed total packets=10 bytes=4300 imbalance=1.81 moves=2 workers=1700,2600 audit=ok

      """

    expect result.stderr
      == "flowmove: fixed dropped --reassign 2:2:0: the bucket is in its cooling-off period\n"
  })
}

test "a request that would only swap the two workers' loads is dropped" with scenarios {
  with_tool(() => {
    capture = """
      198.18.0.1 443 100.64.0.9 50002 700
      198.18.0.1 443 100.64.0.9 50000 300
      198.18.0.1 443 100.64.0.9 50003 700
      198.18.0.1 443 100.64.0.9 50000 500

      """

    arguments = "--replay - --usage --workers 2 --buckets 4 --window 3 --policy heaviest"
    result = run_command("{arguments} --reassign 1:2:1", capture)
    expect result.exit_code == 0 and result.stdout == """
      heaviest usage subscriber=100.64.0.9 connections=3 packets=4 bytes=2200
      heaviest total packets=4 bytes=2200 imbalance=1.36 moves=0 workers=1500,700 audit=ok

      """

    expect result.stderr
      == "flowmove: heaviest dropped --reassign 1:2:1: "
        + "the move wouldn't leave both workers below the busier one's load\n"
  })
}

test "a dropped request is reported for just the policies that dropped it" with scenarios {
  with_tool(() => {
    result = replay_three_windows("--policy fixed --policy heaviest --reassign 2:0:1")
    expect result.exit_code == 0 and result.stdout.contains(" moves=1 workers=7020,2400,300 ")
    expect result.stderr
      == "flowmove: heaviest dropped --reassign 2:0:1: the bucket is in its cooling-off period\n"
  })
}

test "a move, and two requests that are dropped, in made-up traffic" with scenarios {
  with_tool(() => {
    result = run_command(
      "--usage --policy fixed {small_hotspot} --reassign 1:17:0 --reassign 3:17:1 --reassign 2:0:2"
    )

    expect result.exit_code == 0
      and result.stderr.contains("2:0:2")
      and result.stderr.contains("3:17:1")
    expect result.stdout == """
      fixed usage subscriber=100.64.0.0 connections=4 packets=158 bytes=135918
      fixed usage subscriber=100.64.0.1 connections=4 packets=416 bytes=353960
      fixed usage subscriber=100.64.0.2 connections=2 packets=426 bytes=350599
      fixed total packets=1000 bytes=840477 imbalance=1.71 moves=1 workers=157818,204781,477878 audit=ok

      """
  })
}

test "the README's example of moving buckets by hand" with scenarios {
  with_tool(() => {
    result = run_command(
      "{small_hotspot} --usage --policy fixed --policy best-fit "
        + "--reassign 1:17:0 --reassign 2:206:0 --reassign 3:17:1"
    )

    totals = result.stdout.lines().filter(line => line.contains("total"))
    expect result.exit_code == 0 and result.stderr + totals.join("\n") == """
      flowmove: fixed dropped --reassign 3:17:1: the bucket is in its cooling-off period
      flowmove: best-fit dropped --reassign 2:206:0: the bucket is already on that worker
      flowmove: best-fit dropped --reassign 3:17:1: the bucket is in its cooling-off period
      fixed total packets=1000 bytes=840477 imbalance=1.34 moves=2 workers=284583,204781,351113 audit=ok
      best-fit total packets=1000 bytes=840477 imbalance=1.25 moves=3 workers=274548,228108,337821 audit=ok
      """
  })
}
