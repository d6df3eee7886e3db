// The command line, and the rules for which options go together.
import cli
import ./balancer { Policy }
import ./request { Request }
import ./scenario { Recipe, Scenario }
import ./subscribers { Block, Blocks, default_block }

// Spreads traffic over worker threads, and compares policies for moving it between them.
pub data Options {
  policies: List<Policy>,  // a policy to run; without any, all are compared
  recipe: Recipe,
  scenario: Scenario,
  requests: List<Request>,   // a move to make in that round, if it helps and isn't too soon
  replay: cli.FileOrDash?,   // a capture to take the packets from
  subscribers: List<Block>,  // a block of a capture's subscribers, in place of 100.64.0.0/10
  trace: Bool,               // print each move, and each packet as it leaves
  usage: Bool,               // print each subscriber's usage in place of the report
}

Options is cli.Cli {
  policies as "--policy NAME",
  requests as "--reassign ROUND:BUCKET:WORKER",
  subscribers as "--subscribers BLOCK"
}

// These are the fields of a Recipe.
const made_up_options: List<Text> = ["--traffic", "--packets", "--connections", "--seed"]

pub fn read_options() -> Options {
  options = cli.read<Options>("flowmove")

  // Only the arguments show whether an option was repeated, or given its default value. One that
  // looks like an option is one, since cli refuses it as a separate value.
  names = Env.args().map(argument => "{argument.cut('=').0}")
  if options.conflict(names) is some(message) { fail cli.invalid("flowmove", message) }
  options
}

// Each option's own range is checked as it's read, and every rule about several of them is here.
// `names` has each argument up to any `=`.
fn Options.conflict(self, names: [Text]) -> LogLine? {
  if @replay is none and not @subscribers.is_empty() { return "--subscribers needs --replay" }

  (last_bucket, last_worker) = (@scenario.buckets - 1, @scenario.workers - 1)
  for request in @requests {
    if request.bucket > last_bucket {
      return "--reassign {request}: the last bucket is {last_bucket}"
    }

    if request.to > last_worker {
      return "--reassign {request}: the last worker is {last_worker}"
    }
  }

  if @replay is not none and names.first_where(name => made_up_options.has(name)) is some(name) {
    return "--replay can't be used with {name}"
  }

  if names.count(name => name == "--replay") > 1 { return "--replay can only be given once" }
  none
}

// They run once each and in a fixed order, however they were listed.
pub fn Options.chosen_policies(self) -> List<Policy> {
  Policy.all.filter(policy => @policies.is_empty() or @policies.has(policy))
}

pub fn Options.blocks(self) -> Blocks {
  if @subscribers.is_empty() { Blocks.new([default_block]) } else { Blocks.new(@subscribers) }
}
