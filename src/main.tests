// These tests run the real main on a simulated machine.
import server/scenarios { run_command }

test "it prints its title, and explains its options" with scenarios {
  scenarios.run(main, autostart: false, () => {
    expect run_command("").stdout.contains("NOBODY MISSED A NOTE")
    expect run_command("--help").stdout.contains("usage")
  })
}
