// flowmove [OPTIONS]
//
// Runs the same traffic under each policy.
import cli
import io
import ./balancer { Policy }
import ./gateway
import ./scenario { Scenario }

fn main() -> u8 {
  scenario = cli.read<Scenario>("flowmove") catch e { return cli.report(e) }
  for policy in Policy.all {
    outcome = gateway.run(scenario, policy, _ => {}, (_, _) => {}) catch e {
      return io.report(3, "flowmove: the system refused a thread for worker {e.worker}")
    }

    Console.print("{policy.title}: {outcome.imbalance.overall().to_fixed(2)} in {outcome.elapsed}")
    if not outcome.audit.is_clean() { return io.report(1, "flowmove: the audit failed") }
  }

  0
}
