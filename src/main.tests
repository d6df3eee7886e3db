// These tests run the real main on a simulated machine.
import server/scenarios { run_command }

fn with_tool(scene: fn()) { scenarios.run(main, autostart: false, scene) }

test "an option that's out of range is refused" with scenarios {
  with_tool(() => {
    for arguments in [
      "--workers 0",
      "--workers 256",
      "--buckets 0",
      "--buckets 65537",
      "--packets 0",
      "--batch 0",
      "--queue 0",
      "--window 0",
      "--work 256",
      "--moves -1",
      "--cooldown -1",
      "--policy best",
      "--traffic heavy",
      "--connections 0",
      "--connections 16777217",
    ] {
      result = run_command(arguments)
      expect result.exit_code == 2 and result.stdout == ""
      expect result.stderr.contains(arguments.cut(' ').0)
    }
  })
}

// Runs a command that has to succeed, and returns the words of each row that compares a policy.
fn comparison(arguments: Str) -> List<List<Text>> {
  result = run_command(arguments)
  expect result.exit_code == 0 and result.stderr == ""
  expect result.stdout.contains("in order and exact")
  result.stdout.split_text("\n\n")
    .list()[1]
    .lines()[2..]
    .map(line => line.words().map(word => "{word}"))
}

const hotspot = "--traffic hotspot --packets 10000 --window 1000 --connections 500 --work 0"

test "every policy that moves buckets relieves a hotspot" with scenarios {
  with_tool(() => {
    rows = comparison(hotspot)
    imbalances = rows.map(row => row[1].to_float() else panic("an imbalance is a number"))
    expect rows.map(row => row[0]) == ["fixed", "heaviest", "best-fit", "patient"]
    expect imbalances[0] > 2.0 and rows[0][2] == "0"
    expect imbalances[1..].all(imbalance => imbalance < 1.3)
  })
}

test "--policy picks the policies to run" with scenarios {
  with_tool(() => {
    rows =
      comparison("--packets 50 --connections 9 --policy patient --policy fixed --policy patient")
    expect rows.map(row => row[0]) == ["fixed", "patient"]
  })
}

test "nothing moves if no move could help, or none is allowed" with scenarios {
  with_tool(() => {
    for limit in ["--workers 1", "--buckets 1", "--moves 0"] {
      expect comparison("--packets 50 --window 5 --connections 9 {limit}").all(row => row[2] == "0")
    }

    expect comparison("--packets 1 --connections 1").all(row => row[1] == "3.00" and row[2] == "0")
  })
}
