// These tests run the real main on a simulated machine.
import server/scenarios { CommandResult, run_command }

const three_tubes: Str = "hole,length_m,bore_mm\nbow,3,0.8\nmid,4,0.8\nstern,6,0.8\n"

fn with_tool(scene: fn()) {
  scenarios.run(main, autostart: false, files: [("tubes.csv", three_tubes)], scene)
}

fn refusal(message: Str) -> CommandResult {
  CommandResult { exit_code: 2, stderr: "towscan: {message}\n" }
}

test "the tubes are listed" with scenarios {
  with_tool(() => {
    expect run_command("tubes.csv").stdout == "bow 0.093\nmid 0.142\nstern 0.266\n"
  })
}

test "input that can't be used is refused" with scenarios {
  with_tool(() => {
    expect run_command("x") == refusal("\"x\": no such file or folder")
    expect run_command("-", input: "{three_tubes}mid,1,1\n")
      == refusal("line 5: hole mid is listed twice")
  })
}
