// Prints each move and each packet that leaves, so that a run can be checked from outside.
import ./balancer { Policy }
import ./packet { Connection, Packet, WorkerId }
import ./placement { Move }

// Lines are written out under one lock, so they're in the order that things really happened.
pub locked port Trace = Printer { print }

pub data Printer {}

pub fn Printer.print(edit self, lines: Str) {
  Stdout.write(lines)
  _ = Stdout.flush()  // If any output is lost, the runtime says so and exits with 101.
}

pub fn move_line(policy: Policy, move: Move) -> Text {
  "{policy.title} move round={move.round} bucket={move.bucket} from={move.from} to={move.to} "
    + "load={move.load}\n"
}

pub fn leave_lines(
  policy: Policy,
  worker: WorkerId,
  batch: [Packet],
  connections_by_bucket: [List<Connection>],
) -> Text {
  var lines = ""
  for packet in batch {
    connection = connections_by_bucket[packet.bucket()][packet.slot()]
    lines.add("{policy.title} leave worker={worker} bucket={packet.bucket()} ")
    lines.add("subscriber={connection.subscriber.text()} ")
    lines.add("server={connection.server.text()} ")
    lines.add("sequence={packet.sequence} bytes={packet.size()}\n")
  }

  lines
}
