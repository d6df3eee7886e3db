// These tests run the real main on a simulated machine.
import server/scenarios { run_command }

fn with_tool(scene: fn()) { scenarios.run(main, autostart: false, scene) }

test "a number that's out of range is refused" with scenarios {
  with_tool(() => {
    for arguments in [
      "--workers 0",
      "--workers 256",
      "--buckets 0",
      "--buckets 65537",
      "--packets 0",
      "--connections 0",
      "--connections 16777217",
    ] {
      result = run_command(arguments)
      expect result.exit_code == 2 and result.stdout == ""
      expect result.stderr.contains(arguments.cut(' ').0)
    }
  })
}
