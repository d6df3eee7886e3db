// The tests in this folder run the real main on a simulated machine, and share these helpers.
import server/scenarios { run_command }
import /src/main

pub const one_packet = "100.64.0.9 50000 198.18.0.1 443 1500\n"

// Ten windows of made-up traffic, in which worker 2 starts with most of the load.
pub const small_hotspot = "--traffic hotspot --packets 1000 --connections 10 --window 100"

pub fn with_tool(scene: fn()) { scenarios.run(main.main, autostart: false, scene) }

// Runs a command that has to succeed, with nothing on standard error.
pub fn output_of(arguments: Str, input: Str = "") -> Text {
  result = run_command(arguments, input)
  expect result.exit_code == 0 and result.stderr == ""
  result.stdout
}

// Runs a command that has to succeed, and returns the words of each row that compares a policy.
pub fn comparison(arguments: Str) -> List<List<Text>> {
  report = output_of(arguments)
  expect report.contains("in order and exact")
  report.split_text("\n\n").list()[1].lines()[2..].map(line => line.words().map(word => "{word}"))
}

pub fn expect_refused(arguments: Str, reason: Str, input: Str = "") {
  result = run_command(arguments, input)
  expect result.exit_code == 2 and result.stdout == ""
  expect result.stderr.contains(reason)
}
