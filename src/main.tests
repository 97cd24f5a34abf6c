// These tests run the real main on a simulated machine.
import server/scenarios { CommandResult, run_command }
import ./samples

fn with_tool(scene: fn()) {
  scenarios.run(main, autostart: false, files: [("week.json", samples.two_valleys_json())], scene)
}

test "a week comes from a file or from standard input" with scenarios {
  with_tool(() => {
    expected = CommandResult { stdout: "11 loads ordered\n" }
    expect run_command("week.json") == expected
    expect run_command("-", input: samples.two_valleys_json()) == expected
  })
}

test "bad input ends with 2" with scenarios {
  with_tool(() => {
    expect run_command("x")
      == CommandResult { exit_code: 2, stderr: "loaded-both-ways: \"x\": no such file or folder\n" }
    expect run_command("-", input: samples.two_valleys_json().replace("chip van", "bunk"))
      == CommandResult {
        exit_code: 2,
        stderr: "loaded-both-ways: the trailer bunk is listed twice\n",
      }

    expect run_command("").exit_code == 2
  })
}
