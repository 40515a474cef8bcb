// These tests run the real main on a simulated machine.
import server/scenarios { run_command }

test "a missing root is refused" with scenarios {
  scenarios.run(main, autostart: false, () => {
    expect run_command("nowhere").exit_code == 2
    expect run_command("--help").stdout.contains("usage")
  })
}
