// flowmove [OPTIONS]
//
// Runs the same traffic under each policy, and prints a report that compares them.
import cli
import cores
import io
import ./balancer { Policy }
import ./gateway { Outcome }
import ./report { report }
import ./scenario { Scenario }
import ./trace { Printer, Trace, leave_lines, move_line }
import ./traffic { connections_by_bucket }

// Spreads made-up traffic over worker threads, and compares policies for moving it between them.
data Options {
  policies: List<Policy>,  // a policy to run; without any, all are compared
  scenario: Scenario,
  trace: Bool,  // print each move, and each packet as it leaves
}

Options is cli.Cli { policies as "--policy NAME" }

fn run(options: Options, policy: Policy) -> Outcome {
  connections = if options.trace { connections_by_bucket(options.scenario) } else { [] }
  with Trace = Printer {} {
    gateway.run(
      options.scenario,
      none,
      policy,
      gateway.polls_for(options.scenario, cores.count()),
      move => if options.trace { Trace.print(move_line(policy, move)) },
      (worker, batch) => if options.trace {
        Trace.print(leave_lines(policy, worker, batch, connections))
      },
    )
  }
}

fn main() -> u8 {
  // Unless an option or a thread is refused, it reports, and exits with 1 just if any audit failed.
  claim if cli.read never failed _ and run never failed _ {
    report called
      and (result == 0 or result == 1)
      and (result == 0) == every run(_, _) returned outcome {
        outcome.audit.out_of_order == 0 and outcome.audit.wrong_totals == 0
      }
  }

  options = cli.read<Options>("flowmove") catch e { return cli.report(e) }
  var outcomes = List<Outcome>()
  for policy in Policy.all {
    if not options.policies.is_empty() and not options.policies.has(policy) { continue }
    outcome = run(options, policy) catch e {
      return io.report(3, "flowmove: the system refused a thread for worker {e.worker}")
    }

    outcomes.push(outcome)
  }

  Console.print(report(options.scenario, outcomes).trim_end())
  if outcomes.all(outcome => outcome.audit.is_clean()) { 0 } else { 1 }
}
