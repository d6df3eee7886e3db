// flowmove [OPTIONS]
//
// Makes up traffic, and shows how it falls on the workers.
import cli
import ./packet { first_owner }
import ./scenario { Scenario }
import ./traffic { Traffic }

fn main() -> u8 {
  scenario = cli.read<Scenario>("flowmove") catch e { return cli.report(e) }
  var traffic = Traffic.new(scenario), loads = List.filled(scenario.workers, 0)
  for _ in 0..scenario.packets {
    packet = traffic.next_packet()
    loads[first_owner(packet.connection.bucket(scenario.buckets), scenario.workers)] += packet.size
  }

  for worker, bytes in loads {
    Console.print("worker {worker}: {bytes.with_commas()} bytes")
  }

  0
}
