// All that a run is given, apart from its policy. Every policy runs the same plan.
import ./request { Request }
import ./scenario { Scenario }
import ./workload { Workload }

pub data Plan {
  workload: Workload,
  scenario: Scenario,
  requests: List<Request> = [],

  // The most times that a thread looks at a queue before it sleeps.
  polls: Size = 0,
}
