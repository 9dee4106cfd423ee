// These tests run the real main on a simulated machine.
import server/scenarios { CommandResult, run_command }

test "the readings are totaled" with scenarios {
  scenarios.run(main, autostart: false, () => {
    expect run_command("-", input: "0 10 5\npulse 1 10\n10 20 -2\n")
      == CommandResult { stdout: "final measured_pc=30\n" }
  })
}
