// These tests run the real main on a simulated machine.
import server/scenarios { CommandResult, run_command }

fn with_block(list: Str, scene: fn()) {
  scenarios.run(main, autostart: false, files: [("block.csv", list)], scene)
}

test "counts the buildings" with scenarios {
  with_block("name,phase,amps,surge\nSaab,A,10,25\n", () => {
    expect run_command("block.csv") == CommandResult { stdout: "1 building\n" }
  })
}

test "a missing or mistaken list exits with 2" with scenarios {
  with_block("name,phase,amps,surge\nSaab,A,10,5\n", () => {
    expect run_command("x")
      == CommandResult { exit_code: 2, stderr: "bring-back: \"x\": no such file or folder\n" }
    expect run_command("block.csv")
      == CommandResult { exit_code: 2, stderr: "bring-back: line 2: surge is less than amps\n" }
  })
}
