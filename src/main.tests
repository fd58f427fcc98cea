// These tests run the real main on a simulated machine.
import server/scenarios { CommandResult, run_command }

with scenarios

test "a shop file that can't be used is reported" {
  scenarios.run(main, autostart: false, files: [("empty.json", "\{}")], () => {
    expect run_command("--shop missing.json") == CommandResult {
      exit_code: 2,
      stderr: "repricer: can't use the shop file: \"missing.json\": no such file or folder\n",
    }

    expect run_command("--shop empty.json").exit_code == 2
  })
}
