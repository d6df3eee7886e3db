// Lays out the comparison of the policies, the subscribers' usage, and the dropped requests.
import unicode { Align }
import ./address { dotted }
import ./agenda { Dropped }
import ./audit { Audit }
import ./balancer { Policy }
import ./delays { Delays }
import ./gateway { Outcome }
import ./plan { Plan }

// With more workers than this, a row only has room for the range of their shares.
const max_listed_workers = 8

const bars = ['▁', '▂', '▃', '▄', '▅', '▆', '▇', '█']

pub fn report(plan: Plan, outcomes: [Outcome]) -> Text {
  [heading(plan), comparison(outcomes), timelines(outcomes), audits(outcomes)].join("\n")
}

fn heading(plan: Plan) -> Text {
  Plan { workload, scenario, .. } = plan
  "{counted(workload.packet_count(), "packet")} of {workload.title()} traffic: "
    + "{counted(workload.connection_count(), "connection")}, "
    + "{counted(scenario.buckets, "bucket")}, {counted(scenario.workers, "worker")}\n"
}

fn counted(count: Int, noun: Str) -> Text {
  "{count.with_commas()} {noun}{if count == 1 { "" } else { "s" }}"
}

fn comparison(outcomes: [Outcome]) -> Text {
  var rows: List<List<Text>> = [
    ["", "", "", "packets", "handover", "", "", "million", "% of bytes"],
    ["policy", "imbalance", "moves", "held", "median", "99%", "longest", "packets/s", "by worker"],
  ]

  for outcome in outcomes {
    delays = outcome.handover_delays
    rows.push([
      outcome.policy.title,
      outcome.imbalance.overall().to_fixed(2),
      delays.count().with_commas(),
      outcome.held_count.with_commas(),
      delay_cell(delays, 50),
      delay_cell(delays, 99),
      delay_cell(delays, 100),
      speed_cell(outcome),
      shares_cell(outcome.worker_bytes),
    ])
  }

  unicode.format_table(rows, [Align.left, :right, :right, :right, :right, :right, :right, :right])
}

fn delay_cell(delays: Delays, percent: Int) -> Text {
  delay = delays.percentile(percent) else return "-"
  "{delay.micros().with_commas()} µs"
}

fn speed_cell(outcome: Outcome) -> Text {
  if outcome.elapsed == 0s { return "-" }
  (F64(outcome.audit.packets) / F64(outcome.elapsed.micros())).to_fixed(1)
}

fn shares_cell(worker_bytes: [Int]) -> Text {
  total = F64(worker_bytes.sum())
  shares = worker_bytes.map(bytes => 100.0 * F64(bytes) / total)
  if shares.size <= max_listed_workers { return shares.map(share => share.to_fixed(0)).join(" ") }
  (some(lowest), some(highest)) = (shares.min(), shares.max()) else panic("there is a worker")
  "{lowest.to_fixed(1)} to {highest.to_fixed(1)}"
}

// The policies share one scale, so that their lines can be compared.
fn timelines(outcomes: [Outcome]) -> Text {
  highest = outcomes.flat_map(outcome => outcome.imbalance.over_time()).max()
    else panic("a run has a window")

  // The scale reaches at least 2, or noise in even traffic would look like overload.
  top = max(highest, 2.0)
  rows = outcomes.map(outcome => {
    var line = ""
    for imbalance in outcome.imbalance.over_time() {
      line.push_char(bars[((imbalance - 1.0) / (top - 1.0) * 7.0).round().to_int_clamped(0, 7)])
    }

    labeled(outcome, line)
  })

  "Imbalance is the busiest worker's load over the average. Over time, from ▁ 1.00 to "
    + "█ {top.to_fixed(2)}:\n{unicode.format_table(rows, [])}"
}

fn audits(outcomes: [Outcome]) -> Text {
  rows = outcomes.map(outcome => labeled(outcome, verdict(outcome.audit)))
  "Audit of every connection:\n{unicode.format_table(rows, [])}"
}

fn verdict(audit: Audit) -> Text {
  totals = "{counted(audit.packets, "packet")} and {counted(audit.bytes, "byte")}"
  if audit.is_clean() { return "{totals}, in order and exact" }
  "{totals}, FAILED: {counted(audit.out_of_order, "packet")} out of order, "
    + counted(audit.wrong_totals, "wrong total")
}

fn labeled(outcome: Outcome, text: Str) -> List<Text> { [outcome.policy.title, text] }

// There may be millions of lines, so they're passed on one at a time.
pub fn each_usage_line(outcome: Outcome, visit: fn(Str)) {
  Outcome { policy, audit, .. } = outcome
  for (account, charge) in outcome.bill {
    name = match account {
      :subscriber(address) => dotted(address)
      :other => "other"
    }

    visit(
      "{policy.title} usage subscriber={name} connections={charge.connections} "
        + "packets={charge.packets} bytes={charge.bytes}"
    )
  }

  imbalance = outcome.imbalance.overall().to_fixed(2)
  workers = outcome.worker_bytes.map(bytes => "{bytes}").join(",")
  visit(
    "{policy.title} total packets={audit.packets} bytes={audit.bytes} imbalance={imbalance} "
      + "moves={outcome.handover_delays.count()} workers={workers} "
      + "audit={if audit.is_clean() { "ok" } else { "failed" }}"
  )
}

pub fn dropped_line(policy: Policy, dropped: Dropped) -> Text {
  "flowmove: {policy.title} dropped --reassign {dropped.request}: {dropped.reason.message}"
}
