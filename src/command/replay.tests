// Reading a capture and replaying it, or refusing one that's bad or changing.
import io
import sim
import server/scenarios { CommandResult, main_host, run_command, write_file }
import ./helpers { expect_refused, one_packet, output_of, with_tool }

// A capture of this many lines takes several reads.
const line_count = 400

type Offset = Int where 0 <= it < line_count * one_packet.size
type Digit = Int where 0 <= it <= 9

// What another program may do to a capture.
type Change = overwrite(Offset, Digit) | append(Digit) | cut(Offset) | rename | rename_over | remove

fn Change.make(self, path: Path) {
  match self {
    :overwrite(at, digit) => io.open_to_write(path).write_at(at, "{digit}")
    :append(digit) => io.open_to_write(path).add("{digit}")
    :cut(size) => io.open_to_write(path).resize(size)
    :rename => io.rename(path, "yesterday.txt")
    :rename_over => io.save(path, "9.9.9.9 53 100.64.0.9 0 60")
    :remove => io.remove(path)
  }
}

test "a replay's heading counts the capture, and every policy gets all of it" with scenarios {
  with_tool(() => {
    capture = one_packet + "198.18.0.1 443 100.64.0.9 50000 40\n9.9.9.9 53 100.64.0.9 0 60"
    write_file("capture.txt", capture)
    for result in [run_command("--replay capture.txt"), run_command("--replay -", capture)] {
      expect result.exit_code == 0 and result.stderr == ""
      expect result.stdout.lines()[0]
        == "3 packets of replayed traffic: 2 connections, 256 buckets, 3 workers"
      expect result.stdout.count("3 packets and 1,600 bytes, in order and exact") == 4
    }
  })
}

test "a replay's trace comes before its usage" with scenarios {
  with_tool(() => {
    write_file(
      "capture.txt",
      "# evening\r\n"
        + "198.18.0.1\t443\t100.64.0.10\t50000\t65535\r\n"
        + "\r\n"
        + "  100.64.0.10  50000 198.18.0.1 443 20 \r\n"
        + "9.9.9.9 53 100.64.0.9 0 61\r\n"
        + "100.64.0.10 65535 198.18.0.1 443 9000",
    )

    arguments = "--replay capture.txt --usage --trace --policy fixed --workers 1"
    expect output_of(arguments) == """
      fixed leave worker=0 bucket=184 subscriber=100.64.0.10:50000 server=198.18.0.1:443 sequence=0 bytes=65535
      fixed leave worker=0 bucket=184 subscriber=100.64.0.10:50000 server=198.18.0.1:443 sequence=1 bytes=20
      fixed leave worker=0 bucket=195 subscriber=100.64.0.9:0 server=9.9.9.9:53 sequence=0 bytes=61
      fixed leave worker=0 bucket=213 subscriber=100.64.0.10:65535 server=198.18.0.1:443 sequence=0 bytes=9000
      fixed usage subscriber=100.64.0.9 connections=1 packets=1 bytes=61
      fixed usage subscriber=100.64.0.10 connections=2 packets=3 bytes=74555
      fixed total packets=4 bytes=74616 imbalance=1.00 moves=0 workers=74616 audit=ok

      """
  })
}

test "a bad capture is refused before anything is printed" with scenarios {
  with_tool(() => {
    write_file(
      "capture.txt",
      """
        # evening
        100.64.0.9 50000 198.18.0.1 443 1500

        100.64.0.9 50000 198.18.0.1 443 19
        100.64.0.256 50000 198.18.0.1 443 64

        """,
    )
    expect_refused("--replay capture.txt --trace", "line 4: the bytes must be 20 to 65535")
    expect_refused("--replay missing.txt --usage", "missing.txt")
    expect_refused("--replay - --trace", "no packets", "# evening\n\n")
    expect_refused("--replay - --usage", "no packets", "# evening\n\n \t\n")
    expect_refused("--replay - --trace --window 1", "line 100:", one_packet.repeat(99) + "x")
  })
}

test "whenever a capture is changed, one whole version of it is charged, or it's refused" (
  change: Change,
) with scenarios {
  with_tool(() => {
    capture = one_packet.repeat(line_count - 1) + "100.64.0.10 50000 198.18.0.1 443 1500"
    arguments = "--replay capture.txt --usage --policy fixed --workers 1 --work 0"
    write_file("capture.txt", capture)
    as_it_was = run_command(arguments)
    main_host().run_function(() => change.make("capture.txt"))
    as_it_became = run_command(arguments)

    // The change comes before each of the program's file operations in turn.
    var results = List<CommandResult>()
    loop {
      write_file("capture.txt", capture)
      scenarios.wait(1s)
      (result, made) = sim.pause_at_file_operation(
        results.size + 1,
        1m,
        () => run_command(arguments),
        _ => main_host().run_function(() => change.make("capture.txt")),
      )

      if made is none { break }
      results.push(result)
    }

    // Once the program has its first look at the open file, only a change of name is harmless.
    refused = CommandResult {
      exit_code: 2,
      stderr: "flowmove: \"capture.txt\" changed while being read\n",
    }

    is_in_place = change is :overwrite(_, _) | :append(_) | :cut(_)
    early = if is_in_place { 2 } else { 1 }
    expect results.size >= early + 3
    expect results[..early].all(result => result == as_it_became)
    for result in results[early..] {
      expect result == if is_in_place { refused } else { as_it_was }
    }
  })
}
