// These tests run the real main on a simulated machine.
import server/scenarios { CommandResult, run_command }

const cables = "from,to\na,s\na,t\nb,s\nb,t\nc,s\nc,s\n"

fn with_tool(scene: fn()) {
  files = [("cables", cables), ("customers", "a\nb\nc\n"), ("short", "from,to\na,s\nb\n")]
  scenarios.run(main, autostart: false, files: files.map(x => (x.0, x.1.bytes)), scene)
}

test "a hall is read" with scenarios {
  with_tool(() => {
    expect run_command("cables customers") == CommandResult { stdout: "5 switches, 6 cables\n" }
  })
}

test "a file that's invalid or missing is named" with scenarios {
  with_tool(() => {
    expect run_command("short customers") == CommandResult {
      exit_code: 1,
      stderr: "fabric: short: a row has a different number of cells than the header, on line 3\n",
    }

    expect run_command("cables x")
      == CommandResult { exit_code: 2, stderr: "fabric: \"x\": no such file or folder\n" }
    expect run_command("cables").exit_code == 2
  })
}
