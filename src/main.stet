// flowmove [OPTIONS]
//
// Runs the same traffic under each policy, and prints a report that compares them, or each
// subscriber's usage.
import cli
import cores
import io
import unix { Stderr }
import ./balancer { Policy }
import ./capture { read_capture }
import ./gateway { Outcome }
import ./input { read_unchanged }
import ./options { Options, read_options }
import ./plan { Plan }
import ./poller { polls_for }
import ./report { dropped_line, each_usage_line, report }
import ./trace { Printer, Trace, leave_lines, move_line }
import ./workload { Workload }

fn load_workload(options: Options) -> Workload {
  Options { recipe, scenario, .. } = options
  file = options.replay
    else return Workload.make_up(recipe, scenario, keeps_addresses: options.trace or options.usage)

  blocks = options.blocks()
  capture = read_unchanged(file.path(), input => read_capture(input, scenario.buckets, blocks))
  :replayed(Frozen.of(capture))
}

fn run(plan: Plan, policy: Policy, options: Options) -> Outcome {
  ending = with Trace = Printer {} {
    gateway.run(
      plan,
      policy,
      move => if options.trace { Trace.print(move_line(policy, move)) },
      (worker, batch) => if options.trace {
        Trace.print(leave_lines(policy, worker, batch, plan.workload.connections_by_bucket()))
      },
    )
  }

  outcome = ending.outcome()
  if options.usage {
    Outcome { ..outcome, bill: plan.workload.bill(ending.workers) }
  } else {
    outcome
  }
}

// These wait until the run has ended, so they can't slow it or split a line of its trace.
// Returns false if any of them couldn't be written.
fn print_dropped(outcome: Outcome) -> Bool {
  claim Stderr.write.calls.size == outcome.dropped.size
  claim result == every Stderr.write(_) returned answer { answer is :done }

  var are_written = true
  for dropped in outcome.dropped {
    if Stderr.write("{dropped_line(outcome.policy, dropped)}\n") is not :done {
      are_written = false
    }
  }

  are_written
}

fn print_usage(outcomes: [Outcome]) {
  for outcome in outcomes { each_usage_line(outcome, line => Console.print(line)) }
}

fn main() -> u8 {
  // Unless something is refused, it reports, and exits with 1 just if any audit failed. Otherwise
  // it exits with 0, or with 101 if a dropped request couldn't be printed.
  claim if read_options never failed _ and load_workload never failed _ and run never failed _ {
    (report called or print_usage called)
      and (result == 1 or result == if print_dropped returned false { 101 } else { 0 })
      and (result != 1) == every run(_, _, _) returned outcome {
        outcome.audit.out_of_order == 0 and outcome.audit.wrong_totals == 0
      }
  }

  // The report is only left out for --usage.
  claim before print_usage(_) { read_options returned Options { usage: true, .. } }

  // A refused capture exits with 2 before any policy runs, so not even a trace is printed.
  claim if load_workload failed _ { result == 2 and run never called }

  // Each policy's dropped requests are printed, and only once.
  claim after run(_, _, _) returned outcome { print_dropped(outcome) called }
  claim before print_dropped(_) { print_dropped.calls.size < run.calls.size }

  // Exit code 0 means that nothing that was meant for standard error was lost.
  claim if result == 0 {
    every Stderr.write(_) returned answer { answer is :done }
  }

  options = read_options() catch e { return cli.report(e) }
  workload = load_workload(options) catch e { return io.report(2, "flowmove: {e}") }
  polls = polls_for(options.scenario.workers, cores.count())
  plan = Plan { workload, scenario: options.scenario, requests: options.requests, polls }
  var outcomes = List<Outcome>(), are_drops_reported = true
  for policy in options.chosen_policies() {
    // The outcomes so far are clean just if every run's audit was.
    invariant (every kept in outcomes { kept.audit.is_clean() })
      == every run(_, _, _) returned ran { ran.audit.is_clean() }

    invariant are_drops_reported == not print_dropped returned false

    outcome = run(plan, policy, options) catch e {
      return io.report(3, "flowmove: the system refused a thread for worker {e.worker}")
    }

    if not print_dropped(outcome) { are_drops_reported = false }
    outcomes.push(outcome)
  }

  if options.usage {
    print_usage(outcomes)
  } else {
    Console.print(report(plan, outcomes).trim_end())
  }

  if not outcomes.all(outcome => outcome.audit.is_clean()) { return 1 }
  if are_drops_reported { 0 } else { 101 }
}
